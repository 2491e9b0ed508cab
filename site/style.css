@import "stet/look";

@palette { color: #7b3a86 }

:root {
  --night: #1e1226;
  --paper: #fbf3e4;
  --ink: #2a1526;
  --faded-ink: #6b5866;

  --breath: #4fd1c5;
  --breath-dark: #14756f;
  --pitch: #f7bb45;
  --pitch-dark: #8f5d08;
  --mouth: #ff8fab;
  --mouth-dark: #b02c55;

  --font-heading: "Iowan Old Style", Palatino, Georgia, "Liberation Serif", serif;
  --font-keys: "DejaVu Sans", system-ui, sans-serif;
  --radius: 10px;
  --gutter: 1rem;
}

/* Anything that belongs to one part takes its colors from these. */
.breath { --part: var(--breath); --part-dark: var(--breath-dark) }
.pitch { --part: var(--pitch); --part-dark: var(--pitch-dark) }
.mouth { --part: var(--mouth); --part-dark: var(--mouth-dark) }

html, body, body > .dark { background: var(--night); outline: none }

.house {
  display: grid;
  grid-template: auto 1fr auto / minmax(0, 1fr) minmax(0, 2.04fr);
  gap: var(--gutter);
  max-width: 92rem;
  min-height: min(100dvh, 60rem);
  margin: auto;
  padding: 0.9rem 1.4rem 1.2rem;
  color: var(--paper);
}

.house > header, .house > .seats { grid-column: 1 / -1 }
.house > header { display: flex; flex-wrap: wrap; align-items: center; gap: 0.5rem 1rem }

h1, h2 { font-family: var(--font-heading) }
h1 { margin: 0; font-size: 1.7rem; font-weight: 500 }
h1 em { color: var(--pitch) }

@media (max-width: 72rem) {
  .house > header { justify-content: space-between }
}

/* On a phone the keys stay under the thumbs, while the rest scrolls. */
@media (max-width: 48rem) {
  .house { grid-template: none / minmax(0, 1fr); align-content: start; padding: 0.6rem 0.6rem 0; --gutter: 0.6rem }
  h1 { font-size: 1.3rem }
}

/* A phone on its side shows everything at once, since nobody has a finger free to scroll with. */
@media (max-height: 30rem) and (orientation: landscape) {
  .house { grid-template: auto 1fr auto / minmax(0, 1fr) minmax(0, 5fr); padding: 0.2rem 0.4rem; --gutter: 0.25rem }
  .house > header { flex-wrap: nowrap; gap: 0.4rem }
  h1 { font-size: 0.85rem; line-height: 1.05 }
  h1 em { display: block }
}
