.cue-card {
  display: grid;
  grid-template: auto 1fr auto / minmax(0, 1fr);
  gap: 0.8rem;
  padding: 1.1rem 1.4rem;
  border-radius: 18px;
  background: var(--paper);
  box-shadow: 0 14px 40px #0006;
  color: var(--ink);
}

header, footer { display: flex; align-items: center; justify-content: space-between; gap: 0.5rem 1rem }
header { align-items: start }
header label { flex: none }

h2 { margin: 0; font-size: 2rem; line-height: 1.1 }
q { margin-left: 0.6rem; color: var(--faded-ink); font-size: 0.7em; font-style: italic; font-weight: 400; white-space: nowrap }
hgroup p { margin: 0.15rem 0 0; color: var(--faded-ink) }

.buttons { display: flex; flex: none; flex-wrap: wrap; gap: 0.45rem }
.buttons button:not(.primary) { background: #2a152612 }
.buttons button:not(.primary):hover { background: #2a152624 }
.buttons button { min-height: 2.7rem; font-size: 0.95rem }
.buttons kbd { padding: 0.1rem 0.35rem; border: 1px solid #fff6; background: none; box-shadow: none; color: inherit; font-size: 0.72rem }
