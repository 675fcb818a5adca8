// A trade counter's page for planning a curved patio, and ordering what it needs.
import ./garden { Garden }
import ./summary { Figures }

view Page() {
  <div class="app">
    <header class="bar">
      <h1>"Curved Patio Paver Cuts"</h1>
    </header>
    <main class="bench">
      <Garden/>
      <aside class="results" aria-label="Results"><Figures/></aside>
    </main>
  </div>
}
