/* The settings. */

.settings fieldset { display: grid; gap: 0.5rem; min-width: 0; margin: 0; padding: 0; border: 0 }

.settings legend, .results h2 {
  margin: 0 0 0.4rem;
  padding: 0;
  font: 600 1.1rem var(--font-heading);
}

.tiles, .fields, .settings .segmented {
  display: grid;
  grid-auto-flow: column;
  grid-auto-columns: minmax(0, 1fr);
  width: auto;
}

.settings .cures { grid-auto-columns: auto }
.tiles, .fields { gap: 0.4rem }

.tiles button {
  display: grid;
  justify-items: center;
  gap: 0.2rem;
  height: auto;
  padding: 0.4rem;
  font-size: 0.85em;
}

.tiles svg { width: 100%; height: 1.9rem; fill: light-dark(#c9ad82, #a08a66) }
.tiles [aria-pressed="true"] { outline: 2px solid var(--primary); outline-offset: -1px }
.fields label { gap: 0.15rem; font-size: 0.85em; font-weight: 400; color: var(--muted-foreground) }
.fields input { width: 100%; min-width: 0; font-size: var(--font-size); color: var(--foreground) }
.colours { display: flex; align-items: center; gap: 0.5rem; padding: 0.15rem }

.colours button {
  width: 1.8rem;
  height: 1.8rem;
  min-height: 0;
  border-radius: 50%;
  background: var(--stone);
  box-shadow: inset 0 0 0 1px #0003;
}

.colours [aria-pressed="true"] { outline: 2px solid var(--primary); outline-offset: 2px }
.colours span { margin-inline-start: auto }
