.record { display: grid; grid-template-columns: minmax(0, 2fr) minmax(0, 3fr); gap: 1.5rem 2.5rem; padding: 1.75rem 2rem; border-radius: 1rem; background: var(--paper) }
header { display: flex; grid-column: 1 / -1; align-items: center; justify-content: space-between; gap: 1rem }
h2 { font-size: 1.6rem; outline: none; scroll-margin-top: 10rem }
h3 { font-size: 1.4rem }
.summary { display: grid; gap: 0.9rem; align-content: center }
.summary h3 { font-size: 2.3rem; line-height: 1.1 }
.parades { display: grid; grid-column: 1 / -1; grid-template-columns: minmax(0, 1fr); gap: 0.75rem; padding-top: 1.25rem; border-top: 1px solid var(--paper-edge); outline: none }
.parades > button { justify-self: end }

@media (width < 56rem) {
  .record { grid-template-columns: minmax(0, 1fr); padding: 1.25rem 1rem; border-radius: 0 }
}
