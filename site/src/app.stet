// A trade counter's page for planning a curved patio, and ordering what it needs.
import icons { Icon }
import widgets/shortcuts { Command }
import widgets/toasts
import widgets/tooltips
import ./advice { Advice }
import ./garden { Garden }
import ./grips
import ./inspector { Inspector }
import ./order_table { OrderTable }
import ./session
import ./settings { Settings }
import ./summary { Figures }

type Action = undo | redo | cancel

const commands = [
  Command { id: Action.undo, label: "Undo", keys: "mod+z" },
  Command { id: Action.redo, label: "Redo", keys: "mod+shift+z" },
  Command { id: Action.redo, label: "Redo", keys: "mod+y" },
  Command { id: Action.cancel, label: "Cancel", keys: "escape" },
]

fn run(action: Action) {
  grips.choose_nothing()
  match action {
    :undo => session.undo()
    :redo => session.redo()
    :cancel => {
      session.abandon_drag()
      inspector.close()
    }
  }
}

view Page() {
  var listener = shortcuts.Listener()

  <div class="app" on.keydown={if @listener.press(event, commands) is some(action) { run(action) }}>
    <header class="bar">
      <h1>"Curved Patio Paver Cuts"</h1>
      <div class="tools">
        <button
          class="ghost icon"
          aria-label="Undo"
          data-tip="Undo"
          disabled={not session.can_undo}
          on.click={run(:undo)}
        >
          <Icon name={icons.undo_2}/>
        </button>
        <button
          class="ghost icon"
          aria-label="Redo"
          data-tip="Redo"
          disabled={not session.can_redo}
          on.click={run(:redo)}
        >
          <Icon name={icons.redo_2}/>
        </button>
      </div>
    </header>
    <main class="bench">
      <Settings/>
      <Garden/>
      <aside class="results" aria-label="Results">
        <Inspector/>
        <Figures/>
        <Advice/>
        <section><h2>"Order"</h2><OrderTable/></section>
      </aside>
    </main>
    <toasts.ToastList/>
    <tooltips.Tooltips/>
  </div>
}
