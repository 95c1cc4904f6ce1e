// A register of the barriers in a game, which shows how far each kind of player can get.
import icons { Icon }
import site
import widgets/shortcuts { Command }
import widgets/toasts
import widgets/tooltips
import ./screens/trace_screen { TraceScreen }
import ./store

const config = site.Config { base: "./" }

type Shortcut = undo | redo

const commands = [
  Command { id: Shortcut.undo, label: "Undo", keys: "mod+z" },
  Command { id: Shortcut.redo, label: "Redo", keys: "mod+shift+z" },
]

view Page() {
  var listener = shortcuts.Listener()

  <div
    class="shell"
    on.keydown={match @listener.press(event, commands) {
      some(:undo) => store.undo()
      some(:redo) => store.redo()
      none => {}
    }}
  >
    <header>
      <span class="brand"><Icon name={icons.route}/>"Barrier Register"</span>
      <div class="row tools">
        <button
          class="ghost icon"
          aria-label="Undo"
          data-tip="Undo"
          disabled={not store.can_undo}
          on.click={store.undo()}
        >
          <Icon name={icons.undo_2}/>
        </button>
        <button
          class="ghost icon"
          aria-label="Redo"
          data-tip="Redo"
          disabled={not store.can_redo}
          on.click={store.redo()}
        >
          <Icon name={icons.redo_2}/>
        </button>
      </div>
    </header>
    <main>
      <StorageWarning/>
      <TraceScreen/>
    </main>
    <toasts.ToastList/>
    <tooltips.Tooltips/>
  </div>
}

view StorageWarning() {
  if store.has_save_failed {
    <p class="alert danger" role="alert">
      "This browser couldn't save your latest changes. Download the register to keep them."
    </p>
  } else if store.is_unreadable {
    <p class="alert warning" role="alert">
      "The register that this browser had saved can't be read, so this is the sample."
    </p>
  }
}
