.figure { display: flex; flex-wrap: wrap; align-items: baseline; gap: 0 0.75rem }
strong { color: var(--nose-line); font-size: 4.5rem; font-weight: 800; line-height: 1 }
.meaning { font-size: 1.1rem }
