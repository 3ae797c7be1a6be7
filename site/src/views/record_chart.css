/* style.css has what every plot and key share. */
svg { max-height: 20rem }
text { font-size: 15px }
.zero { stroke: var(--faint-ink); stroke-width: 1.5 }
.band { fill: var(--nose-line); opacity: 0.16 }
.pull-line { stroke: var(--nose-line); stroke-width: 2.5 }
.mark line { stroke: var(--ink); stroke-width: 3 }
.mark circle { fill: var(--ink) }

.history span::before { margin-right: 0.5rem }
.key-dot::before { background: var(--ink) }
.key-band::before { border-top: 2px solid var(--nose-line); box-shadow: 0 0 0 4px #d8402f29 }

/* The usual red has a contrast of under 4.5 with the band. */
@media (forced-colors: active) {
  .pull-line { stroke: var(--dark-red) }
  .key-band::before { border-color: var(--dark-red) }
}

@media (width < 36rem) {
  text { font-size: 21px }
}
