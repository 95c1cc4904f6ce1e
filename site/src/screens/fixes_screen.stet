// The open barriers, ranked by how many sections fixing each one would unlock.
import icons { Icon }
import ../parts/badges { EssentialBadge, WontFixBadge }
import ../parts/fix_buttons { FixButtons }
import ../parts/preview_banner { PreviewBanner }
import ../parts/token { Token }
import ../rules/progress { connected }
import ../rules/ranking { Fix, rank }
import ../rules/register { Id, Register }
import ../viewing
import ../wording { barrier_caption, gain_sentence, no_gain_sentence }
import ./setup_list { Scoreboard }

pub view FixesScreen() {
  var wanted: Id? = none

  live only = viewing.traces.first_where(it => it.setup.id == @wanted)?.setup.id
  live counted = viewing.traces.filter(it => @only is none or it.setup.id == @only)
  live fixes = rank(viewing.shown, @counted.map(it => it.setup))
  live idle = @fixes.filter(fix => fix.unlocked() == 0)
  live on_routes = connected(viewing.shown)

  <PreviewBanner/>
  <div class="with-aside">
    <div class="stack" tabindex="-1">
      <header class="screen-title">
        <hgroup>
          <h1>"Which fix opens the most"</h1>
          <p>
            "Each barrier is fixed by itself, and a section counts once for each setup that gains it."
          </p>
          <p>
            "A fix calls for another test wherever a setup was stopped. Scores assume that those retests pass."
          </p>
        </hgroup>
        <select aria-label="Rank for" value={@only} on.change={@wanted = value}>
          <option value="">"All setups"</option>
          for setup in viewing.shown.setups { <option value={setup.id}>{setup.name}</option> }
        </select>
      </header>
      if @fixes.is_empty() {
        <p class="panel empty">"There are no open barriers to rank."</p>
      } else {
        <ol id="ranked" class="bare-list">
          for at, fix in @fixes key fix.barrier.id {
            if fix.unlocked() == 0 { continue }
            <RankedFix
              register={viewing.shown}
              fix={fix}
              place={at + 1}
              best={@fixes[0].unlocked()}
            />
          }
        </ol>
      }
      if not @idle.is_empty() {
        <h2 class="eyebrow">"Still open, but unlocking nothing by themselves"</h2>
        <ul id="idle" class="bare-list">
          for fix in @idle key fix.barrier.id {
            <li class="panel">
              <Heading register={viewing.shown} fix={fix}/>
              <p class="muted reason">
                {no_gain_sentence(viewing.shown, @on_routes, @counted, fix.barrier)}
              </p>
            </li>
          }
        </ul>
      }
    </div>
    <Scoreboard
      title={
        if viewing.previewed.is_empty() { "As things stand" } else { "With the previewed fixes" }
      }
    />
  </div>
}

view RankedFix(register: Register, fix: Fix, place: Int, best: Int) {
  passable = fix.gains.sum(gain => gain.passable.size)

  <li class="panel fix">
    <div class="score">
      <small>"No. {place}"</small>
      <strong>"+{fix.unlocked()}"</strong>
      <small>
        if fix.unlocked() == 1 { "section" } else { "sections" }
      </small>
    </div>
    <div class="details">
      <Heading register={register} fix={fix}/>
      <div class="bar" aria-hidden="true">
        <i class="sure" style.width="{100.0 * F64(passable) / F64(best)}%"></i>
        <i class="pending" style.width="{100.0 * F64(fix.unlocked() - passable) / F64(best)}%"></i>
      </div>
      <dl>
        for gain in fix.gains {
          setup = register.setup(gain.setup) else continue
          <dt>
            "{setup.name} +{gain.unlocked()}"
            if gain.confirms_ending(register) {
              <span class="badge primary"><Icon name={icons.flag}/>"Opens an ending"</span>
            } else if gain.opens_ending {
              <span class="badge"><Icon name={icons.flag}/>"May open an ending"</span>
            }
          </dt>
          <dd>{gain_sentence(register, gain)}</dd>
        }
      </dl>
    </div>
  </li>
}

view Heading(register: Register, fix: Fix) {
  <div class="heading">
    <Token demand={fix.barrier.demand} tone={if fix.unlocked() > 0 { :bad } else { :dim }}/>
    <div class="title">
      <h3>{fix.barrier.name}</h3>
      <small>{barrier_caption(register, fix.barrier)}</small>
      <EssentialBadge id={fix.barrier.id}/>
      <WontFixBadge id={fix.barrier.id}/>
    </div>
    <div class="row"><FixButtons id={fix.barrier.id}/></div>
  </div>
}
