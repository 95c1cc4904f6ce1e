// Every setup with how far it gets.
import icons { Icon }
import ../forms/editing
import ../parts/duplicate_button { DuplicateButton }
import ../parts/tones { VerdictLabel, standing_tone }
import ../rules/progress { Standing }
import ../rules/traced { Traced }
import ../viewing

// Choosing one of these traces it on the map.
pub view SetupList() {
  <section class="setups" aria-labelledby="setups-title">
    <header class="spread">
      <h2 id="setups-title" class="eyebrow">"Play setups"</h2>
      <div class="row tools">
        <button class="ghost small" on.click={editing.open(:setup(editing.new_id()))}>
          <Icon name={icons.plus}/>"Add setup"
        </button>
        if viewing.current is some(traced) {
          <DuplicateButton id={traced.setup.id} name={traced.setup.name}/>
        }
      </div>
    </header>
    <ul class="bare-list">
      for traced in viewing.traces key traced.setup.id {
        <li>
          <button
            class="plain setup"
            aria-pressed={viewing.current?.setup.id == traced.setup.id}
            on.click={viewing.choose_setup(traced.setup.id)}
          >
            <Summary traced={traced}/>
          </button>
        </li>
      }
    </ul>
  </section>
}

// The same beside another screen, where each one is a link to its trace.
pub view Scoreboard(title: Str) {
  <aside class="setups" aria-labelledby="setups-title">
    <h2 id="setups-title" class="eyebrow">{title}</h2>
    <ul class="bare-list">
      for traced in viewing.traces key traced.setup.id {
        <li>
          <a class="setup" href="?screen=trace" on.click={viewing.choose_setup(traced.setup.id)}>
            <Summary traced={traced}/>
          </a>
        </li>
      }
    </ul>
  </aside>
}

view Summary(traced: Traced) {
  Traced { setup, progress } = traced

  <strong>{setup.name}</strong>
  <span class="strip" aria-hidden="true">
    for standing in Standing.all {
      for _ in 0..progress.count(standing) { <i data-tone={standing_tone(standing)}></i> }
    }
  </span>
  <VerdictLabel verdict={progress.verdict}/>
  <small>"{progress.count(:passable)} of {progress.standings.size} passable"</small>
}
