/* The paving. */

.bed { fill: #9b8e74; stroke: #2c2a26; stroke-width: 24; paint-order: stroke }

.whole, .cut {
  fill: color-mix(in oklab, var(--stone), var(--tint, transparent 0%));
  stroke: var(--joint, #3a3328);
  stroke-opacity: 0.45;
  stroke-width: 3;
}

.shade-0 { --tint: white 12% }
.shade-1 { --tint: white 4% }
.shade-2 { --tint: #5a3418 5% }
.shade-3 { --tint: #3a2a20 11% }

.shows-cuts .paving .cut.pattern-cut { fill: var(--pattern-cut) }
.sheet .paving .cut.border-cut { fill: var(--border-cut); --joint: #1b1813 }
.shows-cuts .paving .cut.shared { fill: var(--shared) }
.shows-cuts .paving .cut.shared.border-cut { --joint: #1b1813 }

.shows-cuts .paving .cut.sliver {
  fill: var(--sliver);
  stroke: var(--sliver);
  stroke-opacity: 1;
  stroke-width: 5;
}

.cut-mark { fill: white; stroke: #1b1813; pointer-events: none }
.tie { fill: #1b1813; stroke: white; stroke-linejoin: round; paint-order: stroke; pointer-events: none }
.sliver-ring { display: none; fill: transparent; stroke: var(--sliver); stroke-width: 8 }
.shows-cuts .sliver-ring { display: inline }

.house { fill: #e9e2d6 }
.house-wall { fill: #8c4a34 }
.dimensions path { stroke: currentColor; fill: none }
.dimensions text { fill: currentColor; text-anchor: middle; font-weight: 600 }

.swatches { display: flex; flex-wrap: wrap; gap: 0 0.75rem; margin: 0; padding: 0; list-style: none }
.swatches li { display: flex; align-items: center; gap: 0.3rem; margin: 0 }

.swatches li::before {
  content: "";
  width: 0.8rem;
  height: 0.8rem;
  border-radius: 2px;
  background: var(--swatch);
}

.swatches svg { width: 0.8rem; height: 0.8rem }
.swatches li:has(svg)::before { content: none }

.is-pattern-cut { --swatch: var(--pattern-cut) }
.is-border-cut { --swatch: var(--border-cut) }
.is-shared { --swatch: var(--shared) }
.is-sliver { --swatch: var(--sliver) }
