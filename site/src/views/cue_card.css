.cue-card {
  display: grid;
  grid-template: auto 1fr auto / minmax(0, 1fr);
  gap: 0.8rem;
  padding: 1.1rem 1.4rem;
  border-radius: 18px;
  background: var(--paper);
  color: var(--ink);
}

header, footer { display: flex; align-items: center; justify-content: space-between; gap: 0.5rem 1rem }
header { align-items: start }
footer { flex-wrap: wrap }
header label { flex: none }
hgroup { flex: 1; min-width: 0 }
.delete { flex: none; min-height: 0; margin-block: -0.4rem; padding: 0.4rem; color: var(--faded-ink); line-height: 1.25rem }

h2 { margin: 0; font-size: 2rem; line-height: 1.1 }
.name { overflow-x: clip; text-overflow: ellipsis; white-space: pre }
q { margin-left: 0.6rem; color: var(--faded-ink); font-size: 0.7em; font-style: italic; font-weight: 400; white-space: nowrap }
hgroup p { margin: 0.15rem 0 0; color: var(--faded-ink) }

.buttons { display: flex; flex: none; flex-wrap: wrap; gap: 0.45rem }
.buttons button:not(.primary) { background: #2a152612 }
.buttons button:not(.primary):hover { background: #2a152624 }
.buttons button { min-height: 2.7rem; font-size: 0.95rem }
.buttons kbd { padding: 0.1rem 0.35rem; border: 1px solid #fff6; background: none; box-shadow: none; color: inherit; font-size: 0.72rem }

@media (max-width: 48rem) {
  .cue-card { gap: 0.4rem; padding: 0.8rem }
  h2 { font-size: 1.4rem }
  .name { font-size: 1.15rem; line-height: 1.55rem }
  hgroup p, .delete span { display: none }

  /* The buttons go above the ribbons, where the keys can't cover them. */
  .cue-card { grid-template-rows: none }
  footer { grid-row: 2; gap: 0.2rem }
  .buttons { flex: 1 1 100% }
  .buttons button { flex: 1; min-height: 2.3rem; padding-inline: 0.3rem; font-size: 0.85rem }
  .buttons kbd, .buttons :global(svg) { display: none }
}

/* The commentary lies between the buttons and the keys, so that a stray finger starts nothing. */
@media (max-height: 30rem) and (orientation: landscape) {
  .cue-card {
    grid-template: "title title" auto "sheet buttons" 1fr "remark remark" auto / minmax(0, 1fr) 5.2rem;
    gap: 0.1rem 0.5rem;
    padding: 0.25rem 0.5rem 0.1rem;
    border-radius: 12px;
  }
  header { grid-area: title; align-items: center }
  header label, .delete { min-height: 0; font-size: 0.8rem }
  .delete { margin: -0.2rem 0 0; padding-block: 0.1rem; line-height: 1.2rem }
  .delete span { display: inline }
  h2, .name { font-size: 1.1rem; line-height: 1.1 }
  hgroup { display: flex; align-items: baseline; gap: 0.6rem }
  hgroup p { margin: 0; font-size: 0.75rem }
  footer { display: contents }
  .buttons { grid-area: buttons; flex-flow: column; justify-content: end; gap: 0.2rem }
  .buttons button { flex: 1 1 0; min-height: 0; max-height: 2.7rem; padding: 0 0.2rem; font-size: 0.85rem; line-height: 0.95; white-space: normal }
  .buttons kbd, .buttons :global(svg) { display: none }
}
