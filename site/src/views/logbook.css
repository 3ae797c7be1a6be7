.flashback { width: 42rem; background: var(--paper); color: var(--ink) }
h2 { font-size: 1.6rem }
.pictures { --plan-height: 19rem; display: grid; grid-template-columns: repeat(auto-fit, minmax(15rem, 1fr)); align-items: center; gap: 1rem; margin-block: 0.75rem }
