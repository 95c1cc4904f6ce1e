// A register of the barriers in a game, which shows how far each kind of player can get.
import icons { Drawing, Icon }
import router
import site
import widgets/dialog
import widgets/shortcuts { Command }
import widgets/toasts
import widgets/tooltips
import ./file_menu { FileMenu }
import ./forms/open_form { OpenForm }
import ./parts/leave_guard { LeaveGuard }
import ./screens/fixes_screen { FixesScreen }
import ./screens/plans_screen { PlansScreen }
import ./screens/register_screen { RegisterScreen }
import ./screens/testing_screen { TestingScreen }
import ./screens/trace_screen { TraceScreen }
import ./store

const config = site.Config { base: "./" }

// The screen is named in the query, so the page works from any folder of any host.
table Screen | label: Str {
  trace      | "Trace"
  fixes      | "Fixes"
  plans      | "Plans"
  testing    | "Testing"
  register   | "Register"
}

live screen = Screen.from_name(router.query("screen") else "") else :trace

fn Screen.icon(self) -> Drawing {
  match self {
    :trace => icons.waypoints
    :fixes => icons.wrench
    :plans => icons.list_ordered
    :testing => icons.list_checks
    :register => icons.table_2
  }
}

type Shortcut = undo | redo

const commands = [
  Command { id: Shortcut.undo, label: "Undo", keys: "mod+z" },
  Command { id: Shortcut.redo, label: "Redo", keys: "mod+shift+z" },
]

view Page() {
  var listener = shortcuts.Listener()

  <div
    class="shell"
    on.keydown={match @listener.press(event, commands) {
      some(:undo) => store.undo()
      some(:redo) => store.redo()
      none => {}
    }}
  >
    <title>"{@screen.label} · {store.register.game} · Barrier Register"</title>
    <header>
      <span class="brand">
        <Icon name={icons.route}/>
        <span class="brand-name">"Barrier Register"</span>
        // preview_banner.css shows this in place of the name only while a screen has a preview's
        // banner, in a window that's too short to keep that in view.
        <span class="badge primary preview-badge">"Preview"</span>
      </span>
      <nav>
        for screen in Screen.all {
          <a href="?screen={screen.name}" aria-current={if screen == @screen { "page" }}>
            <Icon name={screen.icon()}/>
            {screen.label}
          </a>
        }
      </nav>
      <div class="row tools">
        <button
          class="ghost icon"
          aria-label="Undo"
          data-tip="Undo"
          disabled={not store.can_undo}
          on.click={store.undo()}
        >
          <Icon name={icons.undo_2}/>
        </button>
        <button
          class="ghost icon"
          aria-label="Redo"
          data-tip="Redo"
          disabled={not store.can_redo}
          on.click={store.redo()}
        >
          <Icon name={icons.redo_2}/>
        </button>
        <FileMenu/>
      </div>
    </header>
    <main>
      <StorageWarning/>
      match @screen {
        :trace => <TraceScreen/>
        :fixes => <FixesScreen/>
        :plans => <PlansScreen/>
        :testing => <TestingScreen/>
        :register => <RegisterScreen/>
      }
    </main>
    <LeaveGuard is_on={store.has_save_failed}/>
    <OpenForm/>
    <dialog.ConfirmDialog/>
    <toasts.ToastList/>
    <tooltips.Tooltips/>
  </div>
}

view StorageWarning() {
  if store.has_save_failed {
    <p class="alert danger" role="alert">
      "This browser couldn't save your latest changes. Download the register to keep them."
    </p>
  } else if store.is_unreadable {
    <p class="alert warning" role="alert">
      "The register that this browser had saved can't be read, so this is the sample. Your first change sets the old text aside in the browser's storage, under a key that ends in “register.unread”."
    </p>
  }
}
