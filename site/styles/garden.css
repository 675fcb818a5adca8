/* The garden. */

.garden {
  background: repeating-linear-gradient(100deg, #4f7a45 0 70px, #4a7441 70px 140px);
  color: #f4f7ee;
}

#garden {
  width: 100%;
  height: 100%;
  display: block;
  overflow: visible;
  user-select: none;
  touch-action: none;
}

.key {
  display: flex;
  flex-wrap: wrap;
  align-items: center;
  justify-content: space-between;
  gap: 0.25rem 0.5rem;
  min-height: 2.4rem;
  padding: 0.3rem 0.75rem;
  border-bottom: 1px solid var(--border);
  background: var(--card);
  color: var(--foreground);
  font-size: 0.85em;
}

.piece-stepper { display: flex }

.point-remover {
  position: relative;
  flex: 0 0 6.5rem;
  align-self: stretch;
  min-height: 1.75rem;
  margin-inline-end: auto;
}

.point-remover button { position: absolute; width: 100%; height: 100%; min-height: 0; padding: 0 }

.hint {
  position: absolute;
  top: 0.75rem;
  left: 50%;
  translate: -50%;
  width: max-content;
  max-width: calc(100% - 1.5rem);
  padding: 0.35rem 0.9rem;
  border-radius: var(--radius);
  background: #1d2e1acc;
  pointer-events: none;
}

.hint p { margin: 0 }
.hint.is-refusal { background: #b3121d }

.unpaved {
  fill: none;
  stroke: #8b8070;
  stroke-width: 1px;
  stroke-dasharray: 4 4;
  vector-effect: non-scaling-stroke;
}

.refused {
  fill: none;
  stroke: #ffd9d9;
  stroke-width: 2px;
  stroke-dasharray: 6 6;
  vector-effect: non-scaling-stroke;
}

.knob { cursor: grab; outline: none }
.knob circle { fill: white; stroke: #23321f; stroke-width: 2 }

.knob path {
  fill: none;
  stroke: #23321f;
  stroke-width: 1.5;
  stroke-linecap: round;
  stroke-linejoin: round;
}

.knob .reach { stroke: transparent; stroke-width: 16px; vector-effect: non-scaling-stroke }
.knob:is(:hover, :focus-visible) .reach { stroke: #ffffff70 }
.knob.chosen circle:not(.reach) { fill: #ff9d5c }
.adder { cursor: copy }
.adder circle:not(.reach) { fill: #23321f; stroke: white }
.adder path { stroke: white; stroke-width: 2.2 }
@media (pointer: coarse) {
  .knob .reach { stroke-width: 26px }
}

.dragging .knob { cursor: grabbing }
.dragging .adder { opacity: 0 }

.garden :is(.cut, .sliver-ring) { cursor: pointer }
.garden .cut:hover { filter: brightness(1.15) }
.spotlight { pointer-events: none; fill: #ffffff55; stroke: #14205c; stroke-linejoin: round }
.spotlight * { stroke-width: 2.5px; vector-effect: non-scaling-stroke }
.spotlight line { stroke-dasharray: 6 5 }

.inspector {
  position: relative;
  display: grid;
  grid-template-columns: 1fr 1fr;
  gap: 0.6rem;
  align-items: center;
  padding: 0.6rem;
  border: 2px solid var(--shared);
  border-radius: var(--radius);
  background: var(--card);
}

.inspector p { margin: 0; font-size: 0.9em }
.inspector button { position: absolute; top: 0.2rem; right: 0.2rem }
.inspector .diagram { max-height: 9rem }
