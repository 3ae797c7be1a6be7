/* On a phone the rows stay rows, in smaller type, since 24 cards would be four screens long. */
@media (width < 44rem) {
  .logbook :global(:is(th, td)) { min-width: 0; padding: 0.2rem; font-size: 0.8rem; line-height: 1.25; white-space: normal }
  .logbook :global(th button) { white-space: normal }
  .logbook :global(td:last-child) { padding-left: 0.4rem }
  .link { white-space: nowrap }
}

.flashback { width: 42rem; background: var(--paper); color: var(--ink) }
.top { display: flex; align-items: start; justify-content: space-between; gap: 1rem }
h2 { font-size: 1.6rem }
.pictures { --plan-height: min(19rem, 48vw); display: grid; grid-template-columns: repeat(2, minmax(0, 1fr)); align-items: center; gap: 1rem; margin-block: 0.75rem }
