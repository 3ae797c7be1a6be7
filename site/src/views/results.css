.results { display: grid; grid-template-columns: minmax(0, 2fr) minmax(0, 3fr); gap: 1.5rem 2.5rem; padding: 1.75rem 2rem; border-radius: 1rem; background: var(--paper) }
.summary { display: grid; gap: 0.9rem; align-content: center }
.name { font: 700 1.4rem / 1.2 var(--font-heading) }
h2 { font-size: 2.3rem; line-height: 1.1; outline: none; scroll-margin-top: 10rem }
.aside { color: var(--faint-ink); font-size: 0.9rem }
.more { display: grid; grid-column: 1 / -1; grid-template-columns: minmax(0, 1fr); gap: 0.75rem; padding-top: 1.25rem; border-top: 1px solid var(--paper-edge) }
h3 { font-size: 1.4rem }

@media (width < 56rem) {
  .results { grid-template-columns: minmax(0, 1fr); padding: 1.25rem 1rem; border-radius: 0 }
}
