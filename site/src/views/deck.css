.rack { display: flex; flex: 1; align-items: center; gap: 0.5rem; min-width: 0 }

/* The row scrolls, so that no number of cards pushes the keys down. */
.deck {
  display: flex;
  flex: 1;
  justify-content: safe end;
  gap: 0.35rem;
  margin-block: -0.2rem;
  padding: 0.2rem;
  overflow-x: auto;
  scrollbar-width: thin;
}

button {
  display: grid;
  flex: none;
  justify-items: center;
  gap: 0;
  width: auto;
  min-width: 3.9rem;
  padding: 0.35rem 0.55rem;
  border-radius: 8px;
  background: #ffffff12;
  font: 0.95rem / 1.2 var(--font-heading);
  white-space: pre;
  transition: rotate 150ms, background 150ms;
}
button:hover { background: #ffffff28 }
button[aria-pressed="true"] { rotate: -3deg; background: var(--paper); color: var(--ink); scroll-margin-inline: 2rem }
.maker { place-content: center; width: 4.4rem; padding-block: 0.2rem; border: 1px dashed #fff8; background: none; line-height: 1.1; text-align: center; white-space: normal }
button.alive { box-shadow: inset 0 0 0 2px var(--pitch) }

/* Chromium doesn't keep a mix of currentColor up to date, so each background has its own. */
.stars { color: color-mix(in oklab, var(--paper) 22%, transparent); font-size: 0.8rem; line-height: 1 }
[aria-pressed="true"] .stars { color: color-mix(in oklab, var(--ink) 22%, transparent) }
.earned { color: var(--part) }
[aria-pressed="true"] .earned { color: var(--part-dark) }

@media (max-width: 72rem) {
  .rack { order: 1; flex-basis: 100% }
  .deck { justify-content: start; margin: 0 }
}

@media (max-height: 30rem) and (orientation: landscape) {
  .rack { order: 0; flex-basis: 0; gap: 0.2rem }
  .deck { gap: 0.2rem; margin: 0; padding-block: 0.1rem }
  button { flex: 1 0 auto; min-width: 0; min-height: 0; padding: 0.15rem 0.3rem; font-size: 0.8rem }
  .maker { flex: none; width: 2.9rem; padding: 0.1rem; line-height: 1 }
  .stars { font-size: 0.65rem }
}

/* Forced colors take away shadows, and give all text one color, so shapes tell what's been earned. */
@media (forced-colors: active) {
  button.alive { border-width: 3px }
  .stars, [aria-pressed="true"] .stars { color: inherit }
  .stars span:not(.earned) { -webkit-text-fill-color: transparent; -webkit-text-stroke-width: 0.06em; forced-color-adjust: preserve-parent-color }
}
