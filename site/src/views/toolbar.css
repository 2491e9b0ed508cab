.toolbar { --gap: 0; flex-wrap: nowrap }
.toolbar button { width: 2.4rem; height: 2.4rem; color: var(--paper) }
.toolbar :global(svg) { width: 1.3rem; height: 1.3rem }
ol { display: grid; gap: 0.6rem; margin-block: 0.8rem; padding-left: 1.2rem }
footer { margin-top: 1rem; text-align: end }

@media (max-height: 30rem) and (orientation: landscape) {
  .toolbar button { width: 2.1rem; min-width: 0; height: 2rem; min-height: 0 }
}
