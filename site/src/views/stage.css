.stage {
  display: block;
  contain: size;
  width: 100%;
  height: 100%;
  background: linear-gradient(#9fd4e8, #e9f4ec 70%);
  user-select: none;
}

.beam { stroke: var(--ink); stroke-width: 10; stroke-linecap: round; stroke-dasharray: 22 18; pointer-events: none }
.beam.core { stroke: var(--sight); stroke-width: 6 }
