.choices { display: grid; grid-template-columns: repeat(4, minmax(0, 1fr)); align-items: center; gap: 0.5rem; margin-top: 0.6rem }
h3 { margin: 0; color: var(--part) }
.choices button { min-height: 2.6rem; border: 1px solid var(--part) }
.choices button[aria-pressed="true"] { background: var(--part); color: var(--ink) }
b { font-family: var(--font-keys) }
.notice { min-height: 3em; margin-top: 1rem }
footer { display: flex; justify-content: end; gap: 0.5rem }
