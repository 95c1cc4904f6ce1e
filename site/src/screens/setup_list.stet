// Every setup with how far it gets. Choosing one traces it on the map.
import ../parts/marks { VerdictMark, standing_tone }
import ../rules/progress { Standing }
import ../viewing { Traced }

pub view SetupList() {
  <section class="setups" aria-labelledby="setups-title">
    <h2 id="setups-title" class="eyebrow">"Play setups"</h2>
    <ul class="bare-list">
      for traced in viewing.traces key traced.setup.id { <li><SetupCard traced={traced}/></li> }
    </ul>
  </section>
}

view SetupCard(traced: Traced) {
  Traced { setup, progress } = traced

  <button
    class="plain setup"
    aria-pressed={viewing.current?.setup.id == setup.id}
    on.click={viewing.choose_setup(setup.id)}
  >
    <strong>{setup.name}</strong>
    <span class="strip" aria-hidden="true">
      for standing in Standing.all {
        for _ in 0..progress.count(standing) { <i data-tone={standing_tone(standing)}></i> }
      }
    </span>
    <VerdictMark verdict={progress.verdict}/>
    <small>"{progress.count(:passable)} of {progress.standings.size} passable"</small>
  </button>
}
