.spectator { outline: none; opacity: 1; -webkit-tap-highlight-color: transparent }
.spectator[aria-disabled="true"] { cursor: default }
.spectator[aria-disabled="false"] { cursor: pointer }

.looks-0 { --skin: #f6cfae; --hair: #b9582c }
.looks-1 { --skin: #8d5a3b; --hair: #352732 }
.looks-2 { --skin: #e7b283; --hair: #6b4630 }
.looks-3 { --skin: #b97f52; --hair: #cfcbd2 }
.looks-4 { --skin: #f3c9a0; --hair: #3f3340 }

.reach { fill: transparent }
.body { stroke: var(--ink); stroke-width: 3; stroke-linejoin: round; transition: translate 0.15s }
.skin { fill: var(--skin) }
.hair { fill: var(--hair) }
.eyes { stroke-width: 7; stroke-linecap: round }
.smile, .bib { fill: #fffdf6 }
.gasp { fill: var(--ink) }
text { fill: var(--ink); stroke: none; font-size: 32px; font-weight: 800; text-anchor: middle }

.face, .arms, .smile, .watched .gasp, :is(.watched, .picked) .hair { display: none }
:is(.watched, .picked) .face, .watched :is(.arms, .smile) { display: inline }
.picked .bib { fill: var(--pick) }
.picked text { fill: white }
.watched .bib { fill: var(--sight) }
.watched text { fill: var(--ink) }

[aria-disabled="false"]:focus-visible .reach { fill: #fff9; stroke: var(--ink); stroke-width: 4 }

@media (hover: hover) {
  [aria-disabled="false"]:hover .face { display: inline }
  [aria-disabled="false"]:hover .hair { display: none }
}

@media (prefers-reduced-motion: no-preference) {
  .watched .body { animation: hop 0.22s 6 alternate ease-out }
}

@keyframes hop { to { translate: 0 -20px } }
