/* The laying plan. */

.screen:has(.sheet) { background: light-dark(#e6e1d8, #171512) }

.sheet {
  display: grid;
  grid-template-columns: minmax(0, 1fr);
  gap: 1.5rem;
  max-width: 58rem;
  margin: 0 auto;
  padding: clamp(1rem, 4vw, 2.5rem);
  background: white;
  color: #1b1813;
  print-color-adjust: exact;
}

.sheet > header {
  display: flex;
  flex-wrap: wrap;
  align-items: end;
  gap: 0.5rem 1.5rem;
  padding-bottom: 0.75rem;
  border-bottom: 2px solid;
}

.sheet > header div { flex: 1 1 16rem }
.sheet > header label { gap: 0; font-size: 0.85em }
.printed-name { display: none; min-width: 10rem; max-width: 100%; font-size: 0.85em }

.printed-name span {
  display: block;
  min-height: 1lh;
  border-bottom: 1px solid;
  overflow-wrap: anywhere;
}

.sheet :is(h2, h3) { font-family: var(--font-heading) }
.sheet h2 { margin: 0; font-size: 2em }
.sheet h3 { margin: 0 0 0.5rem; font-size: 1.3em; break-after: avoid }
.sheet :is(p, figure) { margin: 0 }
.sheet :is(ol, .assumptions) { margin: 0.75rem 0 0; padding-inline-start: 1.2em }
.sheet :is(ol, .assumptions) li { margin: 0 0 0.4em }
.assumptions { font-size: 0.9em }

.pair {
  display: grid;
  grid-template-columns: repeat(auto-fit, minmax(16rem, 1fr));
  gap: 1.5rem 2.5rem;
  align-items: start;
  break-inside: avoid;
}

.pegs :is(td, th) { height: auto; padding: 0.1rem 0.6rem }

/* Pale paving saves ink, and leaves room for a pencil. */
.sheet [data-colour] { --stone: #f7f3ea; --joint: #3a3328 }
.sheet .border { --stone: #d8d6d2 }
.sheet .bed { fill: white; stroke-width: 14 }
.sheet .sliver-ring { stroke-width: 4 }
.overview > svg { display: block; width: 100%; max-height: 44rem }
.overview .swatches { justify-content: center }
.string { fill: none; stroke: #1f5fbf; stroke-dasharray: 60 40 }
.peg { fill: #1f5fbf; stroke: white }
.first-paver { fill: #1b1813 }

.tag {
  text-anchor: middle;
  dominant-baseline: central;
  font-weight: 600;
  fill: #1f5fbf;
  stroke: white;
  stroke-width: 0.25em;
  stroke-linejoin: round;
  paint-order: stroke;
}

.cut-backs ul {
  display: grid;
  grid-template-columns: repeat(auto-fill, minmax(8.5rem, 1fr));
  gap: 0.2rem 0.3rem;
  margin: 0.5rem 0 0;
  padding: 0;
  list-style: none;
}

.cut-backs li { margin: 0; break-inside: avoid }
.cut-backs p { break-after: avoid }
.piece-map { break-inside: avoid }

.piece-map svg {
  display: block;
  max-width: 100%;
  max-height: 62rem;
  margin: auto;
  overflow: hidden;
}

.piece-map .kept { stroke-width: 2 }
.leader { fill: white; stroke: #1b1813; stroke-width: 0.09em }
.uncut { fill: none; stroke: #a39c90; stroke-width: 2 }

.cutting-list ul {
  display: grid;
  grid-template-columns: repeat(auto-fill, minmax(8.5rem, 1fr));
  gap: 0.3rem;
  margin: 0.75rem 0 0;
  padding: 0;
  list-style: none;
}

.cutting-list li {
  margin: 0;
  padding: 0.15rem;
  border: 1px solid #e2ded6;
  border-radius: 4px;
  break-inside: avoid;
}

.cutting-list > p { break-after: avoid }
.cutting-list li p { padding: 0.1rem 0.25rem; font-size: 0.85em; line-height: 1.3; text-align: center }
.cutting-list li p span { white-space: nowrap }
.some-slivers { color: #c81420 }

/* A long list of numbers has a row to itself, so that it fits on one page with its picture. */
.cutting-list .wide { grid-column: 1 / -1 }
.cutting-list .wide .diagram { max-width: 10rem; margin-inline: auto }

@page { margin: 12mm }

@media print {
  .bar { display: none }
  .screen:has(.sheet) { background: none }
  .sheet { display: block; max-width: none; padding: 0; font-size: 9.5pt }
  .sheet > :is(header, figure, div, section) { margin-bottom: 5mm }
  .sheet > header label { display: none }
  .printed-name { display: block }
  .sheet .pegs { margin-inline: 0; padding-inline: 0 }
  .overview > svg { max-height: 135mm }
  .piece-map svg { max-height: 235mm }
}
