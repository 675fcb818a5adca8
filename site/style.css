@import "stet/look";

@palette { color: #a8482a; gray: warm }

:root {
  --font-size: 14px;
  --font-heading: "Iowan Old Style", "Palatino Linotype", Palatino, Georgia, serif;
  --single: #f3cb5f;
  --shared: #8ccbd3;
  --sliver: #e5202e;
}

[data-colour="buff"] { --stone: #dcc49a }
[data-colour="terracotta"] { --stone: #c47a58 }
[data-colour="brindle"] { --stone: #997468 }
[data-colour="silver"] { --stone: #c3c5c4 }
[data-colour="charcoal"] { --stone: #505358; --joint: #c9bfa9 }

/* The frame */

.bar { display: flex; align-items: center; gap: 0.5rem 1.5rem; flex-wrap: wrap; padding: 0.5rem 1rem; border-bottom: 1px solid var(--border) }
.bar h1 { font-size: 1.35rem; margin: 0 }
.tools { display: flex; gap: 0.25rem; margin-inline-start: auto }

.bar [role="tablist"] { margin: 0; border: 0; box-shadow: none }
.screen { margin: 0; padding: 0 }

.bench { display: flex; flex-direction: column }
.garden { grid-area: garden; position: relative; display: grid; grid-template: minmax(0, 1fr) auto / minmax(0, 1fr); height: min(100vw, 70dvh) }
.settings { grid-area: settings; order: 1 }
.results { grid-area: results }
.settings, .results { display: grid; grid-template-columns: repeat(auto-fit, minmax(15rem, 1fr)); gap: 1.1rem 2rem; align-content: start; align-items: start; padding: 1rem }

/* On a phone, the patio stays in sight while the settings scroll by under it. */
@media screen and (max-width: 640px) and (min-height: 600px) {
  .garden { position: sticky; top: 0; z-index: 2; height: min(100vw, 48dvh) }
  .garden .hint { top: 0.3rem; font-size: 0.75em }
}

@media screen and (min-width: 1100px) {
  .app { height: 100dvh; display: grid; grid-template-rows: auto minmax(0, 1fr) }
  .app > main, .screen, .bench { height: 100% }
  .screen { overflow-y: auto }
  .bench { display: grid; grid-template: "settings garden results" minmax(0, 1fr) / 19rem minmax(0, 1fr) 23rem }
  .garden { height: auto }
  .settings, .results { overflow-y: auto }
}

/* The paving */

.bed { fill: #9b8e74; stroke: #2c2a26; stroke-width: 24; paint-order: stroke }
.whole, .cut { fill: color-mix(in oklab, var(--stone), var(--tint, transparent 0%)); stroke: var(--joint, #3a3328); stroke-opacity: 0.45; stroke-width: 3 }
.shade-0 { --tint: white 12% }
.shade-1 { --tint: white 4% }
.shade-2 { --tint: #5a3418 5% }
.shade-3 { --tint: #3a2a20 11% }

.shows-cuts .field .cut { fill: var(--single) }
.shows-cuts .paving .cut.shared { fill: var(--shared) }
.shows-cuts .paving .cut.sliver { fill: var(--sliver); stroke: var(--sliver); stroke-opacity: 1; stroke-width: 5 }
.sliver-ring { display: none; fill: transparent; stroke: var(--sliver); stroke-width: 8 }
.shows-cuts .sliver-ring { display: inline }

.house { fill: #e9e2d6 }
.house-wall { fill: #8c4a34 }
.dimensions path { stroke: currentColor; fill: none }
.dimensions text { fill: currentColor; text-anchor: middle; font-weight: 600 }

.swatches { display: flex; gap: 0.75rem; margin: 0; padding: 0; list-style: none }
.swatches li { display: flex; align-items: center; gap: 0.3rem; margin: 0 }
.swatches li::before { content: ""; width: 0.8rem; height: 0.8rem; border-radius: 2px; background: var(--swatch) }
.is-single { --swatch: var(--single) }
.is-shared { --swatch: var(--shared) }
.is-sliver { --swatch: var(--sliver) }

/* The garden */

.garden { background: repeating-linear-gradient(100deg, #4f7a45 0 70px, #4a7441 70px 140px); color: #f4f7ee }
#garden { width: 100%; height: 100%; display: block; overflow: visible; user-select: none; touch-action: none }
.key { display: flex; flex-wrap: wrap; align-items: center; justify-content: space-between; gap: 0.25rem 1rem; min-height: 2.4rem; padding: 0.3rem 0.75rem; border-bottom: 1px solid var(--border); background: var(--card); color: var(--foreground); font-size: 0.85em }
.hint { position: absolute; top: 0.75rem; left: 50%; translate: -50%; display: flex; align-items: center; gap: 0.75rem; width: max-content; max-width: calc(100% - 1.5rem); padding: 0.35rem 0.9rem; border-radius: var(--radius); background: #1d2e1acc; pointer-events: none }
.hint p { margin: 0 }
.hint button { pointer-events: auto; flex: none }
.hint.is-refusal { background: #b3121d }
.unpaved { fill: none; stroke: #8b8070; stroke-width: 1px; stroke-dasharray: 4 4; vector-effect: non-scaling-stroke }
.refused { fill: none; stroke: #ffd9d9; stroke-width: 2px; stroke-dasharray: 6 6; vector-effect: non-scaling-stroke }

.knob { cursor: grab; outline: none }
.knob circle { fill: white; stroke: #23321f; stroke-width: 2 }
.knob path { fill: none; stroke: #23321f; stroke-width: 1.5; stroke-linecap: round; stroke-linejoin: round }
.knob .reach { stroke: transparent; stroke-width: 16px; vector-effect: non-scaling-stroke }
.knob:is(:hover, :focus-visible) .reach { stroke: #ffffff70 }
.knob.chosen circle:not(.reach) { fill: #ff9d5c }
.adder { cursor: copy }
.adder circle:not(.reach) { fill: #23321f; stroke: white }
.adder path { stroke: white; stroke-width: 2.2 }
@media (pointer: coarse) {
  .knob .reach { stroke-width: 26px }
}

.dragging .knob { cursor: grabbing }
.dragging .adder { opacity: 0 }

.garden :is(.cut, .sliver-ring) { cursor: pointer }
.garden .cut:hover { filter: brightness(1.15) }
.spotlight { pointer-events: none; fill: #ffffff55; stroke: #14205c; stroke-linejoin: round }
.spotlight * { stroke-width: 2.5px; vector-effect: non-scaling-stroke }
.spotlight line { stroke-dasharray: 6 5 }
.inspector { position: relative; display: grid; grid-template-columns: 1fr 1fr; gap: 0.6rem; align-items: center; padding: 0.6rem; border: 2px solid var(--shared); border-radius: var(--radius); background: var(--card) }
.inspector p { margin: 0; font-size: 0.9em }
.inspector button { position: absolute; top: 0.2rem; right: 0.2rem }
.inspector .diagram { max-height: 9rem }

/* A paver that's marked out */

.diagram { display: block; width: 100%; overflow: visible }
:is(.diagram, .piece-map) text { text-anchor: middle; dominant-baseline: central; fill: currentColor }
:is(.diagram, .piece-map) .name { font-weight: 700; fill: #1b1813; stroke: white; stroke-width: 0.2em; stroke-linejoin: round; paint-order: stroke }
:is(.diagram, .piece-map) .of-sliver { fill: #c81420 }
.offcut { fill: #ece8e1; stroke: #8f887c }
.kept { fill: var(--single); stroke: #1b1813; stroke-linejoin: round }
.kept.taper { fill: #c4c1bb }
.kept.shared { fill: var(--shared) }
.kept.sliver { fill: var(--sliver) }
.saw { stroke: #1b1813; stroke-dasharray: 9 5 }

/* The settings */

.settings fieldset { display: grid; gap: 0.5rem; min-width: 0; margin: 0; padding: 0; border: 0 }
.settings legend, .results h2 { margin: 0 0 0.4rem; padding: 0; font: 600 1.1rem var(--font-heading) }
.tiles, .fields, .settings .segmented { display: grid; grid-auto-flow: column; grid-auto-columns: minmax(0, 1fr); width: auto }
.tiles, .fields { gap: 0.4rem }
.tiles button { display: grid; justify-items: center; gap: 0.2rem; height: auto; padding: 0.4rem; font-size: 0.85em }
.tiles svg { width: 100%; height: 1.9rem; fill: light-dark(#c9ad82, #a08a66) }
.tiles [aria-pressed="true"] { outline: 2px solid var(--primary); outline-offset: -1px }
.fields label { gap: 0.15rem; font-size: 0.85em; font-weight: 400; color: var(--muted-foreground) }
.fields input { width: 100%; min-width: 0; font-size: var(--font-size); color: var(--foreground) }
.colours { display: flex; align-items: center; gap: 0.5rem; padding: 0.15rem }
.colours button { width: 1.8rem; height: 1.8rem; min-height: 0; border-radius: 50%; background: var(--stone); box-shadow: inset 0 0 0 1px #0003 }
.colours [aria-pressed="true"] { outline: 2px solid var(--primary); outline-offset: 2px }
.colours span { margin-inline-start: auto }

/* The results */

.figures { display: grid; grid-template-columns: repeat(4, auto); justify-content: space-between; gap: 0.5rem; margin: 0 }
.figures dt { color: var(--muted-foreground); font-size: 0.85em; font-weight: 400 }
.figures dd { margin: 0; font-size: 1.5em; font-weight: 650; font-variant-numeric: tabular-nums; white-space: nowrap }
.has-slivers dd { color: light-dark(#c81420, #ff7b80) }
.saving { margin: 0.2rem 0 0; color: var(--muted-foreground); font-size: 0.9em }

.advice { display: grid; gap: 0.5rem }
.advice h2, .advice p { margin: 0 }
.advice p { min-height: 3lh }
.advice p[aria-busy="true"] { color: var(--muted-foreground) }
.histogram { margin: 0 }
.histogram figcaption { display: flex; justify-content: space-between; margin: 0; font-size: 0.85em; color: var(--muted-foreground) }
.bars { display: flex; justify-content: center; gap: 1px; height: 4.2rem; padding-top: 1.1rem; border-bottom: 1px solid var(--border) }
.bars div { position: relative; flex: 1; display: flex; align-items: end }
.bars span { width: 100%; border-radius: 2px 2px 0 0; background: light-dark(#d6cec3, #57514a) }
.bars .is-better span { background: #5d9a52 }
.bars .is-now span { background: var(--sliver) }
.bars .is-now::before { content: "now"; position: absolute; bottom: 100%; left: 50%; translate: -50%; font-size: 0.8em; font-weight: 600; line-height: 1.2 }
.bars .is-now::after { content: ""; position: absolute; inset-block: 0; left: 50%; border-left: 1px solid var(--sliver) }
.bars div:only-child { max-width: 2rem }

.order { border: 0; border-radius: 0; background: none; box-shadow: none }
.order thead { position: absolute; clip-path: inset(50%); height: 1px; overflow: hidden }
.order :is(td, th) { height: auto; padding: 0.3rem 0; background: none }
.order small { display: block; color: var(--muted-foreground); font-weight: 400 }

/* The laying plan */

.screen:has(.sheet) { background: light-dark(#e6e1d8, #171512) }
.sheet { display: grid; grid-template-columns: minmax(0, 1fr); gap: 1.5rem; max-width: 58rem; margin: 0 auto; padding: clamp(1rem, 4vw, 2.5rem); background: white; color: #1b1813; print-color-adjust: exact }
.sheet > header { display: flex; flex-wrap: wrap; align-items: end; gap: 0.5rem 1.5rem; padding-bottom: 0.75rem; border-bottom: 2px solid }
.sheet > header div { flex: 1 1 16rem }
.sheet > header label { gap: 0; font-size: 0.85em }
.sheet :is(h2, h3) { font-family: var(--font-heading) }
.sheet h2 { margin: 0; font-size: 2em }
.sheet h3 { margin: 0 0 0.5rem; font-size: 1.3em; break-after: avoid }
.sheet :is(p, figure) { margin: 0 }
.sheet :is(ol, .assumptions) { margin: 0.75rem 0 0; padding-inline-start: 1.2em }
.sheet :is(ol, .assumptions) li { margin: 0 0 0.4em }
.assumptions { font-size: 0.9em }
.pair { display: grid; grid-template-columns: repeat(auto-fit, minmax(16rem, 1fr)); gap: 1.5rem 2.5rem; align-items: start; break-inside: avoid }
.pegs :is(td, th) { height: auto; padding: 0.1rem 0.6rem }

/* Pale paving saves ink, and leaves room for a pencil. */
.sheet [data-colour] { --stone: #f7f3ea; --joint: #3a3328 }
.sheet .border { --stone: #d8d6d2 }
.sheet .bed { fill: white; stroke-width: 14 }
.sheet .sliver-ring { stroke-width: 4 }
.overview svg { display: block; width: 100%; max-height: 44rem }
.overview .swatches { justify-content: center }
.string { fill: none; stroke: #1f5fbf; stroke-dasharray: 60 40 }
.peg { fill: #1f5fbf; stroke: white }
.first-paver { fill: #1b1813 }
.tag { text-anchor: middle; dominant-baseline: central; font-weight: 600; fill: #1f5fbf; stroke: white; stroke-width: 0.25em; stroke-linejoin: round; paint-order: stroke }

.piece-map { break-inside: avoid }
.piece-map svg { display: block; max-width: 100%; max-height: 62rem; margin: auto; overflow: hidden }
.piece-map .kept { stroke-width: 2 }
.uncut { fill: none; stroke: #a39c90; stroke-width: 2 }
.cutting-list ul { display: grid; grid-template-columns: repeat(auto-fill, minmax(8.5rem, 1fr)); gap: 0.3rem; margin: 0.75rem 0 0; padding: 0; list-style: none }
.cutting-list li { margin: 0; padding: 0.15rem; border: 1px solid #e2ded6; border-radius: 4px; break-inside: avoid }
.cutting-list p { break-after: avoid }

@page { margin: 12mm }

@media print {
  .bar { display: none }
  .screen:has(.sheet) { background: none }
  .sheet { display: block; max-width: none; padding: 0; font-size: 9.5pt }
  .sheet > :is(header, figure, div, section) { margin-bottom: 5mm }
  .sheet input { padding: 0; border: 0; border-bottom: 1px solid; border-radius: 0 }
  .overview svg { max-height: 135mm }
  .piece-map svg { max-height: 235mm }
}
