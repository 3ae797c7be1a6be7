/* style.css has what a result and the record share. */
.name { font: 700 1.4rem / 1.2 var(--font-heading) }
.aside { color: var(--faint-ink); font-size: 0.9rem }
