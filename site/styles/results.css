/* The results. */

.figures {
  display: grid;
  grid-template-columns: repeat(4, auto);
  justify-content: space-between;
  gap: 0.5rem;
  margin: 0;
}

.figures dt { color: var(--muted-foreground); font-size: 0.85em; font-weight: 400 }

.figures dd {
  margin: 0;
  font-size: 1.5em;
  font-weight: 650;
  font-variant-numeric: tabular-nums;
  white-space: nowrap;
}

.has-slivers dd { color: light-dark(#c81420, #ff7b80) }
.saving, .cured { margin: 0.2rem 0 0; color: var(--muted-foreground); font-size: 0.9em }

.advice { display: grid; gap: 0.5rem }
.advice h2, .advice p { margin: 0 }
.advice p { min-height: 3lh }
.advice p[aria-busy="true"] { color: var(--muted-foreground) }
.histogram { margin: 0 }

.histogram figcaption {
  display: flex;
  justify-content: space-between;
  margin: 0;
  font-size: 0.85em;
  color: var(--muted-foreground);
}

.bars {
  display: flex;
  justify-content: center;
  gap: 1px;
  height: 4.2rem;
  padding-top: 1.1rem;
  border-bottom: 1px solid var(--border);
}

.bars div { position: relative; flex: 1; display: flex; align-items: end }
.bars div:focus-visible { outline: 2px solid var(--primary) }
.bars span { width: 100%; border-radius: 2px 2px 0 0; background: light-dark(#d6cec3, #57514a) }
.bars .is-better span { background: #5d9a52 }
.bars .is-now span { background: var(--sliver) }

.bars .is-now::before {
  content: "now";
  position: absolute;
  bottom: 100%;
  left: 50%;
  translate: -50%;
  font-size: 0.8em;
  font-weight: 600;
  line-height: 1.2;
}

.bars .is-now::after {
  content: "";
  position: absolute;
  inset-block: 0;
  left: 50%;
  border-left: 1px solid var(--sliver);
}

.bars div:only-child { max-width: 2rem }

.order { border: 0; border-radius: 0; background: none; box-shadow: none }
.order thead { position: absolute; clip-path: inset(50%); height: 1px; overflow: hidden }
.order :is(td, th) { height: auto; padding: 0.3rem 0; background: none }
.order small { display: block; color: var(--muted-foreground); font-weight: 400 }
