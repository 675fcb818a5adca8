/* The frame. */

.bar {
  display: flex;
  align-items: center;
  gap: 0.5rem 1.5rem;
  flex-wrap: wrap;
  padding: 0.5rem 1rem;
  border-bottom: 1px solid var(--border);
}

.bar h1 { font-size: 1.35rem; margin: 0 }
.tools { display: flex; gap: 0.25rem; margin-inline-start: auto }

.bar [role="tablist"] { margin: 0; border: 0; box-shadow: none }
#main { outline: none }
.screen { margin: 0; padding: 0 }

.bench { display: flex; flex-direction: column }

.garden {
  grid-area: garden;
  position: relative;
  display: grid;
  grid-template: minmax(0, 1fr) auto / minmax(0, 1fr);
  height: min(100vw, 70dvh);
}

.settings { grid-area: settings; order: 1 }
.results { grid-area: results }

.settings, .results {
  display: grid;
  grid-template-columns: repeat(auto-fit, minmax(15rem, 1fr));
  gap: 1.1rem 2rem;
  align-content: start;
  align-items: start;
  padding: 1rem;
}

/* On a phone, the patio stays in sight while the settings scroll by under it. */
@media screen and (max-width: 640px) and (min-height: 600px) {
  .garden { position: sticky; top: 0; z-index: 2; height: min(100vw, 48dvh) }
  .garden .hint { top: 0.3rem; font-size: 0.75em }
}

@media screen and (min-width: 1100px) {
  .app { height: 100dvh; display: grid; grid-template-rows: auto minmax(0, 1fr) }
  .app > main, .screen, .bench { height: 100% }
  .screen { overflow-y: auto }

  .bench {
    display: grid;
    grid-template: "settings garden results" minmax(0, 1fr) / 19rem minmax(0, 1fr) 23rem;
  }

  .garden { height: auto }
  .settings, .results { overflow-y: auto }
}
