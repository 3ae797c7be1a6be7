.flashback { width: 42rem; background: var(--paper); color: var(--ink) }
.top { display: flex; align-items: start; justify-content: space-between; gap: 1rem }
h2 { font-size: 1.6rem }
.pictures { --plan-height: min(19rem, 48vw); display: grid; grid-template-columns: repeat(2, minmax(0, 1fr)); align-items: center; gap: 1rem; margin-block: 0.75rem }
