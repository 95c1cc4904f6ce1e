// A register of the barriers in a game, which shows how far each kind of player can get.
import icons { Icon }
import site
import ./screens/setup_list { SetupList }
import ./store

const config = site.Config { base: "./" }

view Page() {
  <div class="shell">
    <header>
      <span class="brand"><Icon name={icons.route}/>"Barrier Register"</span>
    </header>
    <main>
      <h1>{store.register.game}</h1>
      <SetupList/>
    </main>
  </div>
}
