// Says in words what the map shows for one setup.
import icons { Icon }
import ../forms/editing
import ../parts/barrier_note { BarrierNote }
import ../parts/fix_buttons { FixButtons }
import ../parts/tones { StandingLabel, VerdictLabel, verdict_tone }
import ../rules/findings { findings_for }
import ../rules/ranking { Fix, rank }
import ../rules/register { Barrier, Register }
import ../rules/traced { Traced }
import ../viewing
import ../wording { bypassed_heading, listed, unlock_sentence, verdict_sentence }

pub view FindingsPanel(register: Register, traced: Traced) {
  live findings = findings_for(register, traced.setup, traced.progress)
  live fixes = rank(register, [traced.setup])

  <aside class="panel side-panel" aria-label="Findings">
    <header class="banner" data-tone={verdict_tone(traced.progress.verdict)} role="status">
      <div class="spread">
        <h2>{traced.setup.name}</h2>
        <button
          class="ghost icon small"
          aria-label="Edit setup"
          data-tip="Edit setup"
          on.click={editing.open(:setup(traced.setup.id))}
        >
          <Icon name={icons.pencil}/>
        </button>
      </div>
      <VerdictLabel verdict={traced.progress.verdict}/>
      <p>{verdict_sentence(register, traced.progress)}</p>
      if traced.progress.verdict is :impossible {
        <a href="?screen=plans&setup={traced.setup.id}">"See what to fix, in Plans"</a>
      }
    </header>
    <section id="menus">
      <h3 class="eyebrow">"Settings menus"</h3>
      if @findings.menus.is_empty() {
        <p class="muted">"No section is marked as a settings menu."</p>
      }
      <ul class="bare-list tight">
        for (menu, standing) in @findings.menus key menu.id {
          <li class="spread">
            <button class="link" on.click={viewing.choose_section(menu.id)}>{menu.name}</button>
            <StandingLabel standing={standing}/>
          </li>
        }
      </ul>
    </section>
    if not @findings.stopping.is_empty() {
      <Fixable
        id="stopping"
        title="Stopped by"
        fixes={@fixes.filter(fix => @findings.stopping.has(fix.barrier))}
        register={register}
        traced={traced}
      />
    }
    if not @findings.bypassed.is_empty() {
      <Fixable
        id="bypassed"
        title={bypassed_heading}
        fixes={@fixes.filter(fix => @findings.bypassed.has(fix.barrier))}
        register={register}
        traced={traced}
      />
    }
    <Barriers
      id="further-on"
      title="Waiting further on"
      barriers={@findings.further_on}
      register={register}
      traced={traced}
    />
    <Barriers
      id="worked-around"
      title="Relies on settings"
      barriers={@findings.worked_around}
      register={register}
      traced={traced}
    />
    <section id="untested">
      <h3 class="eyebrow">"Not tested with this setup"</h3>
      if @findings.untested.is_empty() {
        <p class="muted">"Nothing is left to test."</p>
      } else {
        <p>{listed(@findings.untested.map(section => section.name))}</p>
      }
    </section>
  </aside>
}

// Barriers that are in this setup's way, with the one that's most worth fixing first.
view Fixable(id: HtmlName, title: Str, fixes: List<Fix>, register: Register, traced: Traced) {
  <section id={id} tabindex="-1">
    <h3 class="eyebrow">{title}</h3>
    <ul class="bare-list loose">
      for fix in fixes key fix.barrier.id {
        <BarrierNote register={register} traced={traced} barrier={fix.barrier}>
          <span class="unlocks">{unlock_sentence(register, fix)}</span>
          <div class="row"><FixButtons id={fix.barrier.id}/></div>
        </BarrierNote>
      }
    </ul>
  </section>
}

view Barriers(
  id: HtmlName,
  title: Str,
  barriers: List<Barrier>,
  register: Register,
  traced: Traced,
) {
  if barriers.is_empty() { return }
  <section id={id}>
    <h3 class="eyebrow">{title}</h3>
    <ul class="bare-list loose">
      for barrier in barriers {
        <BarrierNote register={register} traced={traced} barrier={barrier}/>
      }
    </ul>
  </section>
}
