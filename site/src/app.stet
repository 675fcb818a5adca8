// A trade counter's page for planning a curved patio, and ordering what it needs.
import icons { Icon }
import widgets/shortcuts { Command }
import widgets/tabs
import widgets/toasts
import widgets/tooltips
import ./advice { Advice }
import ./edge
import ./garden { Garden }
import ./inspector { Inspector }
import ./order_table { OrderTable }
import ./press { ButtonByTheGarden }
import ./session
import ./settings { Settings }
import ./sheet { Sheet }
import ./summary { Figures }

type Action = undo | redo | cancel

const commands = [
  Command { id: Action.undo, label: "Undo", keys: "mod+z" },
  Command { id: Action.redo, label: "Redo", keys: "mod+shift+z" },
  Command { id: Action.redo, label: "Redo", keys: "mod+y" },
  Command { id: Action.cancel, label: "Cancel", keys: "escape" },
]

fn run(action: Action) {
  edge.choose_nothing()
  match action {
    :undo => session.undo()
    :redo => session.redo()
    :cancel => {
      session.abandon_drag()
      inspector.close()
    }
  }
}

table Screen | label: Str {
  design     | "Design"
  sheet      | "Laying plan"
}

var screen = Screen.design

fn show(next: Screen) {
  session.abandon_drag()
  @screen = next
}

// However a printout is asked for, it's the laying plan that's wanted.
task print_the_sheet {
  loop {
    await Window.wait_for(["beforeprint"])

    // A field hands in its entry as it loses the focus, but not if it's removed first.
    Window.focus("main")
    await next_draw()
    show(:sheet)
  }
}

action print() {
  skip if running

  show(:sheet)
  await next_draw()
  Window.print()
}

view Page() {
  var listener = shortcuts.Listener()

  <press.Watched
    class="app"
    on.keydown={if @listener.press(event, commands) is some(command) { run(command) }}
  >
    <Bar/>
    <main id="main" tabindex="-1">
      <tabs.Panel id="screens" class="screen">
        match @screen {
          :design => <Bench/>
          :sheet => <Sheet/>
        }
      </tabs.Panel>
    </main>
    <toasts.ToastList/>
    <tooltips.Tooltips/>
  </press.Watched>
}

view Bar() {
  <header class="bar">
    <h1>"Curved Patio Paver Cuts"</h1>
    <tabs.Tabs
      id="screens"
      aria-label="Screens"
      items={Screen.all}
      selected={@screen}
      on.select={show(value)}
    >
      view label(item) { {item.label} }
    </tabs.Tabs>
    <div class="tools">
      <ButtonByTheGarden
        class="ghost icon"
        aria-label="Undo"
        data-tip="Undo"
        disabled={not session.can_undo}
        on.press={run(:undo)}
      >
        <Icon name={icons.undo_2}/>
      </ButtonByTheGarden>
      <ButtonByTheGarden
        class="ghost icon"
        aria-label="Redo"
        data-tip="Redo"
        disabled={not session.can_redo}
        on.press={run(:redo)}
      >
        <Icon name={icons.redo_2}/>
      </ButtonByTheGarden>
      <button on.click={print()}><Icon name={icons.printer}/>"Print"</button>
    </div>
  </header>
}

view Bench() {
  <div class="bench">
    <Settings/>
    <Garden/>
    <aside class="results" aria-label="Results">
      <Inspector/>
      <Figures/>
      <Advice/>
      <section><h2>"Order"</h2><OrderTable/></section>
    </aside>
  </div>
}
