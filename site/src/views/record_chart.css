.history { padding: 1rem; border-radius: 0.75rem; background: var(--plot-paper); box-shadow: 0 0 0 1px var(--paper-edge) }
svg { display: block; width: 100%; max-height: 20rem }
text { fill: var(--faint-ink); font-size: 15px }
.title { fill: var(--ink); font-weight: 700 }
.rule { stroke: #ece2d0 }
.zero { stroke: var(--faint-ink); stroke-width: 1.5 }
.band { fill: var(--nose-line); opacity: 0.16 }
.pull-line { stroke: var(--nose-line); stroke-width: 2.5 }
.mark line { stroke: var(--ink); stroke-width: 3 }
.mark circle { fill: var(--ink); stroke: var(--plot-paper); stroke-width: 1.5 }

figcaption { display: flex; flex-wrap: wrap; justify-content: center; gap: 0.2rem 1.1rem; margin-top: 0.5rem; color: inherit; font-size: 0.85rem }
span::before { content: ""; display: inline-block; margin-right: 0.5rem; vertical-align: middle }
.key-mark::before { width: 0.75rem; height: 0.75rem; border-radius: 50%; background: var(--ink) }
.key-band::before { width: 1.2rem; border-top: 2px solid var(--nose-line); box-shadow: 0 0 0 4px #d8402f29 }

/* The usual red has a contrast of under 4.5 with the band. */
@media (forced-colors: active) {
  .pull-line { stroke: var(--dark-red) }
  .key-band::before { border-color: var(--dark-red) }
}

@media (width < 36rem) {
  .history { padding: 0.75rem 0.4rem }
  text { font-size: 21px }
}
