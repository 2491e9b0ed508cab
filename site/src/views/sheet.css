.sheet {
  --heading-width: 8.6rem;
  position: relative;
  display: grid;
  grid-auto-rows: minmax(4.9rem, 1fr);
  gap: 0.35rem;
}

.ribbon {
  display: grid;
  grid-template: 1fr 1.4rem / var(--heading-width) minmax(0, 1fr);
}

.heading { grid-row: span 2; padding-top: 0.1rem; line-height: 1.25 }
h3 { margin: 0; color: var(--part-dark); font: 700 1.1rem var(--font-heading) }

.lanes {
  position: relative;
  border-radius: 8px;
  background: color-mix(in oklab, var(--part) 11%, var(--paper));
}

.bar {
  --indent: 0.6rem;
  position: absolute;
  display: flex;
  align-items: center;
  height: 31%;
  transform: translateY(-50%);
  border: 1.5px solid var(--part-dark);
  border-radius: 7px;
  background: color-mix(in oklab, var(--part) 20%, transparent);
  font-size: 0.9rem;
}
.bar b { font-family: var(--font-keys); font-size: 1rem }

/* A word that doesn't fit wraps to a second line, which isn't shown. On a bar that's tight even for
   its key, the indent gives way, and then the key wraps too, since an empty item comes before it. */
.label {
  display: flex;
  flex-wrap: wrap;
  align-items: baseline;
  width: 100%;
  height: 1.5em;
  padding-left: clamp(0em, 50% - 0.55em, var(--indent));
  overflow: clip;
  line-height: 1.5em;
  white-space: pre;
}
.label::before { content: ""; align-self: start; height: 1.5em }

.overlay { position: absolute; inset: 0 0 0 var(--heading-width); pointer-events: none }
.pen { position: absolute; inset-block: -0.3rem 0.7rem; width: 3px; margin-left: -1.5px; border-radius: 2px; background: var(--ink) }

.heading p { margin: 0; font-size: 0.82rem }
.points { color: var(--faded-ink) }
.points b { color: var(--ink); font-size: 1.45rem; line-height: 1.1 }
.starred::after { content: " ★"; color: var(--part-dark); font-size: 1.2rem; line-height: 1 }
.timing { font-weight: 600 }

svg { position: absolute; inset: 0; width: 100%; height: 100%; overflow: visible }
.ink { fill: none; stroke: var(--part); stroke-width: 1.05rem; stroke-linejoin: round; vector-effect: non-scaling-stroke }

.marks { position: relative; container-type: inline-size; color: var(--part-dark) }
.mark { position: absolute; top: 0.4rem; height: 2px; background: currentColor; font-size: 0.68rem; font-weight: 600; animation: appear 300ms }
.mark::before { content: ""; position: absolute; top: -3px; width: 8px; height: 8px; background: currentColor }
.mark.met::before { left: -4px; border-radius: 50% }
.mark.early::before { left: -1px; clip-path: polygon(100% 0, 0 50%, 100% 100%) }
.mark.late::before { right: -1px; clip-path: polygon(0 0, 100% 50%, 0 100%) }
.mark small { position: absolute; top: 0.3rem; left: 50%; translate: -50%; color: inherit; line-height: 1; white-space: nowrap }
.missed { position: absolute; translate: -50%; font-weight: 700; line-height: 0.95rem; animation: appear 300ms }

@keyframes appear { from { opacity: 0 } }

.count {
  position: absolute;
  top: calc(50% - 2.9rem);
  left: 7.5%;
  width: 4.4rem;
  margin: 0 0 0 -2.2rem;
  border-radius: 50%;
  background: var(--ink);
  color: var(--paper);
  font: 700 2.8rem / 4.4rem var(--font-heading);
  text-align: center;
  animation: beat 250ms ease-out;
}

@keyframes beat { from { scale: 1.4 } }

@media (max-width: 48rem) {
  .sheet { --heading-width: 0rem; grid-auto-rows: auto; gap: 0 }
  .ribbon { grid-template: auto 3rem 0.8rem / minmax(0, 1fr) }
  .heading { display: flex; grid-row: auto; align-items: baseline; gap: 0.6rem }
  .heading .timing { margin-left: auto }
  h3, .points b { font-size: 1rem }
  .bar { --indent: 0.3rem; font-size: 0.75rem }
  .bar b { font-size: 0.8rem }
  .ink { stroke-width: 0.7rem }
  .mark small { display: none }
}

@media (max-height: 30rem) and (orientation: landscape) {
  .sheet { --heading-width: 7rem; grid-area: sheet; grid-auto-rows: minmax(2.7rem, 1fr); gap: 0 }
  .ribbon { grid-template: 1fr 1.05rem / var(--heading-width) minmax(0, 1fr) }
  .heading { display: flex; flex-wrap: wrap; grid-row: span 2; align-content: start; align-items: baseline; gap: 0 0.25rem; padding: 0; line-height: 1.1 }
  .heading p { font-size: 0.7rem }
  .heading .timing { flex-basis: 100%; margin: 0 }
  h3, .points b { font-size: 0.8rem }
  .starred::after { font-size: 0.7rem }
  .bar { --indent: 0.3rem; font-size: 0.7rem }
  .bar b { font-size: 0.72rem }
  .ink { stroke-width: 0.6rem }
  .mark { top: 0.2rem; font-size: 0.6rem }
  .mark small { display: block; top: 0.25rem }
  .count { top: calc(50% - 2rem); width: 3rem; margin-left: -1.5rem; font-size: 2rem; line-height: 3rem }
}

/* Forced colors paint over any background that isn't one of the system's own colors. */
@media (forced-colors: active) {
  .pen, .mark, .mark::before { background: CanvasText }
}
