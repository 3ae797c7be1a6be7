/* style.css has what every plot and key share. */
svg { max-height: 26rem }
text { font-size: 14px }
.zero { stroke: #a79bad }
.band { fill: var(--ink); opacity: 0.09 }
.pull-line { stroke: var(--ink); stroke-width: 3.5; stroke-linecap: round }
.all-nose { stroke: var(--nose-line); stroke-width: 1.5; stroke-dasharray: 7 6 }
.dot { fill: var(--flag) }

figcaption { max-width: 32rem; margin-inline: auto }
.key-dot::before { background: var(--flag) }
.key-pull::before { border-top: 3px solid var(--ink); box-shadow: 0 0 0 3px #2c213817 }
.key-nose::before { border-top: 2px dashed var(--nose-line) }

@media (width < 36rem) {
  text { font-size: 19px }
}
