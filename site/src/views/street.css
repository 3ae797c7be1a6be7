.shade { fill: #5b3d63; opacity: 0.16 }
.window { fill: #fffaf0; opacity: 0.75 }
.sidewalk { fill: #dcc9b1 }
.road { fill: #eddfc8 }
.cobbles { stroke: #e0cfb5; stroke-width: 14; stroke-linecap: round; stroke-dasharray: 30 26 18 96 }

.string { fill: none; stroke: #8b7d8f; stroke-width: 2 }
.flag-0 { fill: #e8705f }
.flag-1 { fill: #f6cb5c }
.flag-2 { fill: #5fb5ad }
.flag-3 { fill: #fffaf0 }
.flag-4 { fill: #8f8fd4 }

.cart { stroke: var(--ink); stroke-width: 3; stroke-linejoin: round }
.robe { fill: #cf4a41 }
.ermine { fill: #fffaf0 }
.chain { fill: none; stroke: #f6c445; stroke-width: 17; stroke-linecap: round; stroke-dasharray: 0 19 }
.deck, .wheel { fill: #e3c497; stroke: #b3936b }
