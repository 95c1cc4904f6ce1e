// One section as one setup finds it. This is where a tester records what they've just played.
import icons { Icon }
import ../forms/editing
import ../parts/barrier_note { BarrierNote }
import ../parts/fix_buttons { FixButtons }
import ../parts/marks { StandingMark, standing_tone }
import ../rules/register { Register, Section }
import ../store
import ../viewing { Traced }
import ../wording { listed, standing_sentence }

pub view SectionPanel(register: Register, traced: Traced, section: Section) {
  fn close() {
    Window.focus("section-{section.id}")
    viewing.choose_section(none)
  }

  standing = traced.progress.standing(register, section.id) else return

  <aside class="panel side-panel" aria-label="Section" on.keydown.escape={close()}>
    <header class="banner" data-tone={standing_tone(standing)}>
      <div class="spread">
        <h2 tabindex="-1" autofocus>{section.name}</h2>
        <button class="ghost icon small" aria-label="Close section" on.click={close()}>
          <Icon name={icons.x}/>
        </button>
      </div>
      <StandingMark standing={standing}/>
      <p>{standing_sentence(register, section.id, standing)}</p>
    </header>
    <label>
      <input
        type="checkbox"
        checked={traced.setup.tested.has(section.id)}
        on.change={store.change(:set_tested(traced.setup.id, section.id, checked))}
      />
      "Tested with “{traced.setup.name}”"
    </label>
    <section id="barriers-here">
      <h3 class="eyebrow">"Barriers here"</h3>
      barriers = register.barriers.filter(barrier => barrier.spot.section() == section.id)
      if barriers.is_empty() { <p class="muted">"None has been recorded."</p> }
      <ul class="bare-list loose">
        for barrier in barriers {
          <BarrierNote register={register} traced={traced} barrier={barrier}>
            if not barrier.notes.is_empty() { <p class="muted notes">{barrier.notes}</p> }
            <div class="row">
              <FixButtons id={barrier.id}/>
              <button
                class="small ghost"
                aria-label="Edit {barrier.name}"
                on.click={editing.open(:barrier(barrier.id, none))}
              >
                "Edit"
              </button>
            </div>
          </BarrierNote>
        }
      </ul>
      <div class="row">
        <button class="primary" on.click={editing.open(:barrier(editing.new_id(), section.id))}>
          <Icon name={icons.plus}/>"Record a barrier here"
        </button>
      </div>
    </section>
    settings = register.settings.filter(setting => setting.places.has(section.id))
    if not settings.is_empty() {
      <section id="settings-here">
        <h3 class="eyebrow">"Switched on here"</h3>
        <p>{listed(settings.map(setting => setting.name))}</p>
      </section>
    }
    <footer class="row">
      <button on.click={editing.open(:section(section.id, none))}>
        <Icon name={icons.pencil}/>"Edit section"
      </button>
      <button on.click={editing.open(:section(editing.new_id(), section.id))}>
        <Icon name={icons.plus}/>"Add next section"
      </button>
    </footer>
  </aside>
}
