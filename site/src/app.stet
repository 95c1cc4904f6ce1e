// A register of the barriers in a game, which shows how far each kind of player can get.
import icons { Icon }
import site
import widgets/tooltips
import ./screens/trace_screen { TraceScreen }

const config = site.Config { base: "./" }

view Page() {
  <div class="shell">
    <header>
      <span class="brand"><Icon name={icons.route}/>"Barrier Register"</span>
    </header>
    <main>
      <TraceScreen/>
    </main>
    <tooltips.Tooltips/>
  </div>
}
