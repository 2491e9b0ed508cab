.deck { display: flex; flex: 1; justify-content: end; gap: 0.35rem }

button {
  display: grid;
  flex: none;
  justify-items: center;
  gap: 0;
  width: auto;
  min-width: 3.9rem;
  padding: 0.35rem 0.55rem;
  border-radius: 8px;
  background: #ffffff12;
  font: 0.95rem / 1.2 var(--font-heading);
  transition: rotate 150ms, background 150ms;
}
button:hover { background: #ffffff28 }
button[aria-pressed="true"] { rotate: -3deg; background: var(--paper); color: var(--ink) }
button.alive { box-shadow: inset 0 0 0 2px var(--pitch) }

/* Chromium doesn't keep a mix of currentColor up to date, so each background has its own. */
.stars { color: color-mix(in oklab, var(--paper) 22%, transparent); font-size: 0.8rem; line-height: 1 }
[aria-pressed="true"] .stars { color: color-mix(in oklab, var(--ink) 22%, transparent) }
.earned { color: var(--part) }
[aria-pressed="true"] .earned { color: var(--part-dark) }

@media (max-height: 30rem) and (orientation: landscape) {
  .deck { gap: 0.2rem }
  button { flex: 1 0 auto; min-width: 0; min-height: 0; padding: 0.15rem 0.3rem; font-size: 0.8rem }
  .stars { font-size: 0.65rem }
}
