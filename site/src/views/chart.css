.chart { padding: 1rem; border-radius: 0.75rem; background: var(--plot-paper); box-shadow: 0 0 0 1px var(--paper-edge) }
svg { display: block; width: 100%; max-height: 26rem }
text { fill: var(--faint-ink); font-size: 14px }
.title { fill: var(--ink); font-weight: 700 }
.rule { stroke: #ece2d0 }
.zero { stroke: #a79bad }
.band { fill: var(--ink); opacity: 0.09 }
.pull-line { stroke: var(--ink); stroke-width: 3.5; stroke-linecap: round }
.all-nose { stroke: var(--nose-line); stroke-width: 1.5; stroke-dasharray: 7 6 }
.dot { fill: var(--flag); stroke: var(--plot-paper); stroke-width: 1.5 }

figcaption { display: flex; flex-wrap: wrap; justify-content: center; gap: 0.2rem 1.1rem; max-width: 32rem; margin: 0.5rem auto 0; color: inherit; font-size: 0.85rem }
span::before { content: ""; display: inline-block; width: 1.2rem; margin-right: 0.35rem; vertical-align: middle }
.key-dot::before { width: 0.75rem; height: 0.75rem; border-radius: 50%; background: var(--flag) }
.key-pull::before { border-top: 3px solid var(--ink); box-shadow: 0 0 0 3px #2c213817 }
.key-nose::before { border-top: 2px dashed var(--nose-line) }

@media (width < 36rem) {
  .chart { padding: 0.75rem 0.4rem }
  text { font-size: 19px }
}
