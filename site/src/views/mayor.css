.lighting { position: absolute; width: 0; height: 0 }
.painted { stroke: var(--ink); stroke-width: 3; stroke-linejoin: round }
.scalp { stroke-width: 6 }

.mayor-bumble { --skin: #f7c59a; --blush: #f0907f; --hair: #f6f1e7; --hat: #38345c; --trim: #f2b632; --nose: #e8603c; --iris: #4aa3d8 }
.mayor-crumpet { --skin: #f9dd7d; --blush: #f29a66; --hair: #6b4034; --hat: #2f7d6d; --trim: #f5cd5b; --nose: #e0873f; --iris: #d99a2b }
.mayor-gherkin { --skin: #cfd98a; --blush: #eba078; --hair: #55633a; --hat: #cc6a3d; --trim: #f5c542; --nose: #7fb04c; --iris: #e58a3c }
.mayor-marzipan { --skin: #fbd9cb; --blush: #f293a8; --hair: #dd7230; --hat: #7a4fa8; --trim: #ffd95e; --nose: #e2445c; --iris: #56b381 }
.mayor-quibble { --skin: #d9c3ee; --blush: #ec93bb; --hair: #f4f1fa; --hat: #24508f; --trim: #e5574a; --nose: #c9566e; --iris: #63c0c2 }
.mayor-wobble { --skin: #a9dcd6; --blush: #f0a3a0; --hair: #3d4a73; --hat: #e9b84a; --trim: #e2564a; --nose: #f08a5d; --iris: #a48be0 }

.paint-skin { fill: var(--skin) }
.paint-blush { fill: var(--blush); stroke: none }
.paint-hair { fill: var(--hair) }
.paint-hat { fill: var(--hat) }
.paint-trim { fill: var(--trim) }
.paint-nose { fill: var(--nose) }
.paint-nose_shade { fill: color-mix(in srgb, var(--nose) 80%, var(--ink)) }
.paint-mouth { fill: #6d1f33 }
.paint-white { fill: #fffdf6 }

.strip { fill: #fffaf0; fill-opacity: 0.17; stroke-opacity: 0.1; stroke-width: 1.5 }
.print { fill: none; stroke-opacity: 0.13; stroke-width: 4; stroke-dasharray: 9 3 4 3 14 3 }
.lid { fill: color-mix(in srgb, var(--skin) 45%, var(--blush)) }
.iris { fill: var(--iris); stroke-width: 2 }
.pupil, .paint-black { fill: #17101f; stroke: none }
