/* A paver that's marked out. */

.diagram { display: block; width: 100%; overflow: visible }

:is(.diagram, .piece-map) text {
  text-anchor: middle;
  dominant-baseline: central;
  fill: currentColor;
}

:is(.diagram, .piece-map) .name {
  font-weight: 700;
  fill: #1b1813;
  stroke: white;
  stroke-width: 0.2em;
  stroke-linejoin: round;
  paint-order: stroke;
}

:is(.diagram, .piece-map) .of-sliver { fill: #c81420 }
.offcut { fill: #ece8e1; stroke: #8f887c }
.kept { fill: var(--pattern-cut); stroke: #1b1813; stroke-linejoin: round }
.kept.border-cut { fill: var(--border-cut) }
.kept.shared { fill: var(--shared) }
.kept.sliver { fill: var(--sliver) }
.saw { stroke: #1b1813; stroke-dasharray: 9 5 }
.dot { fill: white; stroke: #1b1813; stroke-width: 2.5 }
.dots { display: grid; justify-content: center; font-size: 0.8em; line-height: 1.25; color: inherit }
