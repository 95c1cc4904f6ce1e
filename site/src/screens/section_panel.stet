// One section as one setup finds it. This is where a tester records what they've just played.
import icons { Icon }
import ../forms/editing
import ../parts/barrier_note { BarrierNote }
import ../parts/fix_buttons { FixButtons }
import ../parts/tones { StandingLabel, standing_tone }
import ../rules/register { Id, Register, Section }
import ../rules/traced { Traced }
import ../store
import ../viewing
import ../wording { section_name, standing_sentence }

pub view SectionPanel(register: Register, traced: Traced, section: Section) {
  fn close() {
    Window.focus("section-{section.id}")
    viewing.choose_section(none)
  }

  standing = traced.progress.standing(register, section.id) else return

  <aside class="panel side-panel" aria-label="Section" on.keydown.escape={close()}>
    <header class="banner" data-tone={standing_tone(standing)}>
      <div class="spread">
        <h2 tabindex="-1" autofocus>{section.name}</h2>
        <button class="ghost icon small" aria-label="Close section" on.click={close()}>
          <Icon name={icons.x}/>
        </button>
      </div>
      <StandingLabel standing={standing}/>
      <p>{standing_sentence(register, section.id, standing)}</p>
    </header>
    <label>
      <input
        type="checkbox"
        checked={traced.setup.tested.has(section.id)}
        on.change={store.change(:set_tested(traced.setup.id, section.id, checked))}
      />
      "Tested with “{traced.setup.name}”"
    </label>
    <BarriersHere register={register} traced={traced} section={section.id}/>
    <SettingsHere register={register} section={section}/>
    <Neighbors
      id="entries-here"
      title="Reached from"
      register={register}
      sections={register.entries(section.id)}
    />
    <Neighbors
      id="exits-here"
      title="Leads to"
      register={register}
      sections={register.exits(section.id)}
    />
    <footer class="row">
      <button on.click={editing.open(:section(section.id, none))}>
        <Icon name={icons.pencil}/>"Edit section"
      </button>
      <button on.click={editing.open(:section(editing.new_id(), section.id))}>
        <Icon name={icons.plus}/>"Add next section"
      </button>
    </footer>
  </aside>
}

view BarriersHere(register: Register, traced: Traced, section: Id) {
  barriers = register.barriers.filter(barrier => barrier.spot.section() == section)

  <section id="barriers-here">
    <h3 class="eyebrow">"Barriers here"</h3>
    if barriers.is_empty() { <p class="muted">"None has been recorded."</p> }
    <ul class="bare-list loose">
      for barrier in barriers {
        <BarrierNote register={register} traced={traced} barrier={barrier}>
          if not barrier.notes.is_empty() { <p class="muted notes">{barrier.notes}</p> }
          <div class="row">
            <FixButtons id={barrier.id}/>
            <button
              class="small ghost"
              aria-label="Edit {barrier.name}"
              on.click={editing.open(:barrier(barrier.id, none))}
            >
              "Edit"
            </button>
          </div>
        </BarrierNote>
      }
    </ul>
    <div class="row">
      <button class="primary" on.click={editing.open(:barrier(editing.new_id(), section))}>
        <Icon name={icons.plus}/>"Record a barrier here"
      </button>
    </div>
  </section>
}

view SettingsHere(register: Register, section: Section) {
  settings = register.settings.filter(setting => setting.places.has(section.id))

  if settings.is_empty() and section.kind is not :menu { return }
  <section id="settings-here">
    <h3 class="eyebrow">"Settings that are switched on here"</h3>
    <div class="row">
      for setting in settings {
        <button class="small setting" on.click={editing.open(:setting(setting.id, none))}>
          {setting.name}
        </button>
      }
      <button class="small ghost" on.click={editing.open(:setting(editing.new_id(), section.id))}>
        <Icon name={icons.plus}/>"Add setting"
      </button>
    </div>
  </section>
}

// The map's connections as links, so that it can be walked without seeing it.
view Neighbors(id: HtmlName, title: Str, register: Register, sections: List<Id>) {
  if sections.is_empty() { return }
  <section id={id}>
    <h3 class="eyebrow">{title}</h3>
    <ul class="bare-list neighbors">
      for section in sections {
        <li>
          <button class="link" on.click={viewing.choose_section(section)}>
            {section_name(register, section)}
          </button>
        </li>
      }
    </ul>
  </section>
}
