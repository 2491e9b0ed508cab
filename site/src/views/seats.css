.seats { display: grid; grid-template-columns: repeat(3, minmax(0, 1fr)); gap: var(--gutter) }

.seat {
  display: flex;
  flex-wrap: wrap;
  align-items: center;
  justify-content: space-between;
  gap: 0.6rem;
  padding: 0.85rem min(1.1rem, 1.2vw) 1rem;
  border-top: 4px solid var(--part);
  border-radius: 14px;
  background: color-mix(in oklab, var(--part) 11%, var(--night));
}

h2 { margin: 0; color: var(--part); font-size: 1.4rem }

.players { display: flex; margin-top: 0.3rem; padding: 2px; border-radius: 99px; background: #0005 }
.players button { width: auto; min-height: 0; padding: 0.2rem min(0.65rem, 0.9vw); border-radius: 99px; font-size: 0.85rem; text-align: center }
.players button[aria-pressed="true"] { background: var(--part); color: var(--ink); font-weight: 600 }

.keys { display: flex; flex: 1 1 8rem; justify-content: end; gap: min(0.45rem, 0.5vw) }

.keycap {
  display: grid;
  flex: 0 1 4rem;
  place-content: center;
  gap: 0;
  min-width: 0;
  height: 3.9rem;
  padding: 0;
  overflow: hidden;
  border-radius: 11px;
  background: var(--paper);
  box-shadow: 0 5px 0 var(--part-dark);
  color: var(--ink);
  line-height: 1.2;
  text-align: center;
  touch-action: none;
  user-select: none;
  transition: translate 50ms, box-shadow 50ms, background 50ms;
}
.keycap b { font-family: var(--font-keys); font-size: 1.3rem }
.keycap span { font-size: 0.82rem }
.filled .keycap[aria-pressed="false"] { background: #ffffff14; box-shadow: 0 5px 0 #0005; color: #fff9 }
.keycap[aria-pressed="true"] { translate: 0 4px; background: var(--part); box-shadow: 0 1px 0 var(--part-dark), 0 0 22px var(--part) }

@media (max-width: 48rem) {
  .seats { position: sticky; bottom: 0; gap: 0.3rem; padding-block: 0.3rem; background: var(--night) }
  .seat { gap: 0.35rem; padding: 0.3rem 0.25rem 0.6rem }
  .who { display: grid; flex: 1; justify-items: center }
  h2 { font-size: 1rem }
  .players { margin: 0 }
  .players button { padding-inline: 0.45rem; font-size: 0.75rem }
  .keys { justify-content: center; gap: 2px }
  .keycap { height: 3rem; border-radius: 8px }
  .keycap b { font-size: 1rem }
}

@media (max-height: 30rem) and (orientation: landscape) {
  .seats { position: static; gap: var(--gutter); padding: 0 }
  .seat { gap: 0.25rem; padding: 0.1rem 0.3rem 0.45rem; border-top-width: 2px; border-radius: 10px }
  .who { display: flex; flex: 1 0 100%; align-items: center; justify-content: space-between }
  h2 { font-size: 0.95rem }
  .players { margin: 0; padding: 1px }
  .players button { padding: 0.1rem 0.6rem; font-size: 0.75rem; line-height: 1.3 }
  .keys { gap: 3px }
  .keycap { flex: 1; height: 2.75rem; border-radius: 8px }
  .keycap b { font-size: 1rem }
}
