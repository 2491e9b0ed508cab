.sheet {
  --heading-width: 8.6rem;
  position: relative;
  display: grid;
  grid-auto-rows: minmax(4.9rem, 1fr);
  gap: 0.35rem;
}

.ribbon {
  display: grid;
  grid-template: 1fr 1.1rem / var(--heading-width) minmax(0, 1fr);
}

.heading { grid-row: span 2; padding-top: 0.1rem; line-height: 1.25 }
h3 { margin: 0; color: var(--part-dark); font: 700 1.1rem var(--font-heading) }

.lanes {
  position: relative;
  border-radius: 8px;
  background: color-mix(in oklab, var(--part) 11%, var(--paper));
}

.bar {
  position: absolute;
  display: flex;
  align-items: center;
  height: 31%;
  padding-left: 0.6rem;
  transform: translateY(-50%);
  overflow: hidden;
  border: 1.5px solid var(--part-dark);
  border-radius: 7px;
  font-size: 0.8rem;
  line-height: 1;
  white-space: nowrap;
}

.overlay { position: absolute; inset: 0 0 0 var(--heading-width); pointer-events: none }
.pen { position: absolute; inset-block: -0.3rem 0.7rem; width: 3px; margin-left: -1.5px; border-radius: 2px; background: var(--ink) }
