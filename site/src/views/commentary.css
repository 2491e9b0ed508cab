p { flex: 1 1 12rem; min-height: 3.9rem; margin: 0; align-content: center; line-height: 1.25 }
strong { display: block; font: 700 1.3rem / 1.25 var(--font-heading) }
span { color: var(--faded-ink); font-size: 0.9rem }

@media (max-width: 48rem) {
  p { min-height: 3.3rem; line-height: 1.15 }
  strong { font-size: 1.1rem }
  span { font-size: 0.8rem }
}

@media (max-height: 30rem) and (orientation: landscape) {
  p { grid-area: remark; min-height: 2rem; font-size: 0.75rem; line-height: 1.15 }
  strong { display: inline; font-size: 0.95rem; line-height: 1 }
  span { font-size: inherit }
}
