.panel { display: flex; flex-direction: column; gap: 0.75rem; min-height: 0; padding: 1.25rem }
.news { display: grid; gap: 0.4rem; align-content: start; min-height: 5.4rem }
h2 { font-size: 1.6rem; line-height: 1.15 }
h2.right { color: var(--right) }
ol { display: grid; gap: 0.3rem; margin: 0.3rem 0 0; padding-left: 1.3rem; list-style: decimal }
li::marker { color: var(--nose-line); font-weight: 800 }

/* On a phone the card is below the street, and the button has to stay within reach. */
button { position: sticky; bottom: 0.75rem; flex: none; margin-top: auto }

label { gap: 0.2rem; margin: 0; font-size: 0.9rem }

@media (width < 56rem) {
  .panel { --plan-height: 17rem; padding: 1rem }
}
