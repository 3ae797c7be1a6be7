.overhead { display: flex; flex: 1; flex-direction: column; gap: 0.3rem; min-height: 9rem }
.plan { container-type: size; flex: 1 1 0; min-height: var(--plan-height, 0) }
svg { display: block; width: 100%; height: 100cqh; border-radius: 0.75rem; background: #f3e8d3; user-select: none }
.sidewalk { fill: #e2d1b8 }
text { fill: var(--ink); font-size: 60px; font-weight: 800; text-anchor: middle }

.mystery { fill: none; stroke: #b9a586; stroke-width: 8; stroke-dasharray: 26 20 }
.question { fill: #b9a586; font-size: 230px }
.hint { fill: #6f6050; font-size: 62px; font-weight: 400 }

.mystery ~ .marker { cursor: pointer }
.marker circle { fill: #fffdf6; stroke: var(--ink); stroke-width: 5 }
.chosen circle { fill: var(--pick) }
.chosen text { fill: white }
.seen circle { fill: var(--sight) }
.seen text { fill: var(--ink) }

/* Numbers under 24px apart take no taps. The plan is 1080 by 1350, and at each level the nearest
   two are 1000 * tan(gap) apart in it, which is 24px when it's drawn at these sizes. */
@container (width < 121.95px) or (height < 152.43px) { .plan-lane .marker { pointer-events: none } }
@container (width < 184.44px) or (height < 230.54px) { .plan-street .marker { pointer-events: none } }
@container (width < 246.62px) or (height < 308.27px) { .plan-square .marker { pointer-events: none } }

line { stroke-width: 8 }
.pick-line { stroke: var(--pick) }
.nose-line { stroke: var(--nose-line); stroke-dasharray: 26 18 }
.sight-line { stroke: #e9a400; stroke-width: 13; stroke-dasharray: 1 }

figcaption { gap: 0 0.75rem; margin: 0; font-size: 0.8rem }
.key-sight::before { border-top: 4px solid #e9a400 }
.key-nose::before { border-top: 3px dashed var(--nose-line) }
.key-pick::before { border-top: 3px solid var(--pick) }

@media (prefers-reduced-motion: no-preference) {
  .sight-line { animation: reach 0.9s ease-out }
}

@keyframes reach { from { stroke-dashoffset: 1 } }
