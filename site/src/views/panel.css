.panel { display: flex; flex-direction: column; gap: 0.75rem; min-height: 0; padding: 1.25rem }
.news { display: grid; gap: 0.4rem; align-content: start; min-height: 5.4rem }
h2 { font-size: 1.6rem; line-height: 1.15 }
h2.right { color: var(--right) }
.flag { display: flex; align-items: center; gap: 0.35em; font-size: 0.9rem; font-weight: 700 }
.flag i { flex: none; width: 1em; height: 1.1em; background: var(--flag); clip-path: polygon(0 0, 100% 0, 50% 100%); forced-color-adjust: none }
ol { display: grid; gap: 0.3rem; margin: 0.3rem 0 0; padding-left: 1.3rem; list-style: decimal }
li::marker { color: var(--nose-line); font-weight: 800 }

button { flex: none }
.panel .choices :global(button.big) { flex: auto; padding-inline: 0.5rem }

/* The reading has a set width, so that the slider keeps its length as it's dragged. */
label { grid-template-columns: minmax(0, 1fr) auto; align-items: center; gap: 0.2rem 0.25rem; margin: 0; font-size: 0.9rem }
.prompt, .note { grid-area: 1 / 1 / 2 / 3 }
.prompt:has(+ .note .limit) { opacity: 0 }
.note { align-self: start; color: var(--dark-red) }
input { grid-area: 2 / 1; min-width: 0 }
.reading { grid-area: 2 / 2; width: 8.5ch; font-weight: 700; line-height: 1; text-align: end }

/* On a phone the replay goes beside the words, so that a round needs no scrolling. */
@media (width < 56rem) or (height < 36rem) {
  .panel { display: grid; grid-template: 1fr auto auto / minmax(0, 1fr) minmax(0, 1fr); gap: 0.4rem 0.75rem; padding: 0.75rem; font-size: 0.9rem; line-height: 1.35 }
  .panel :global(.overhead) { grid-area: 1 / 2 / 4 }
  .panel.welcome { grid-template-columns: minmax(0, 1fr); font-size: 1rem }
  .welcome h2 { font-size: 1.5rem }
  .welcome :global(.overhead) { display: none }
  h2 { font-size: 1.2rem }
  label { font-size: 0.8rem }
  button.big { padding-inline: 0.5rem }

  /* On two lines the reading leaves the slider more room, and is still no taller than it. */
  .reading { width: 4.75ch; font-size: 0.75rem; text-align: center }

  /* The flag's line comes out of the spacing, so that a round gets no taller. */
  .flag { font-size: 0.75rem; font-weight: 400; line-height: 1.15 }
  .news:has(.flag) { gap: 0.15rem; margin-block: -0.25rem; line-height: 1.25 }
}
