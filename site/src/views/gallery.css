.gallery { display: grid; grid-template-columns: repeat(6, minmax(0, 1fr)); gap: 1rem; margin: 0; padding: 0 }
li { display: grid; align-content: start; margin: 0; text-align: center }
h4 { margin: 0.3rem 0 0; font-family: var(--font-heading); font-size: 1.1rem; font-weight: 700 }
b { color: var(--dark-red); font-size: 0.9rem }
small { color: var(--faint-ink); line-height: 1.3 }

@media (width < 56rem) { .gallery { grid-template-columns: repeat(3, minmax(0, 1fr)) } }
@media (width < 30rem) { .gallery { grid-template-columns: repeat(2, minmax(0, 1fr)) } }
