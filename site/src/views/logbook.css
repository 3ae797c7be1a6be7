/* On a phone the rows stay rows, in smaller type, since 24 cards would be four screens long. */
@media (width < 44rem) {
  .logbook :global(:is(th, td)) { min-width: 0; padding: 0.2rem; font-size: 0.8rem; line-height: 1.25; white-space: normal }
  .logbook :global(th button) { white-space: normal }
  .logbook :global(td:last-child) { padding-left: 0.4rem }
  .link { white-space: nowrap }
}

/* Its top stays put, so that the buttons don't move when the next pause has more words. */
.replay-dialog { --above: max(1rem, 50dvh - 17rem); width: 42rem; max-height: calc(100dvh - var(--above) - 1rem); margin-block: var(--above) auto; background: var(--paper); color: var(--ink) }
.top { display: flex; flex-wrap: wrap; align-items: center; gap: 0.5rem 1.25rem; margin-bottom: 0.6rem }
.eyebrow { flex: 1 }
.steps { display: flex; gap: 0.4rem }
h2 { font-size: 1.6rem }
.pictures { --plan-height: min(19rem, 48vw); display: grid; grid-template-columns: repeat(2, minmax(0, 1fr)); align-items: center; gap: 1rem; margin-block: 0.75rem }

@media (width < 35rem) {
  .steps { order: 1; width: 100% }
  .steps button { flex: auto; padding-inline: 0.4rem }
}
