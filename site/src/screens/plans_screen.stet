// The fewest fixes that let each setup finish. All of it follows the register, and not a preview.
import icons { Icon }
import router
import ../parts/badges { EssentialBadge, WontFixBadge }
import ../parts/fix_buttons { MarkFixedButton }
import ../parts/preview_banner { PreviewBanner }
import ../parts/tones { VerdictLabel }
import ../plan_wording {
  needed_sentence, outlook_label, outlook_sentence, plan_size, together_heading, together_sentence,
  verdict_prefix, verdict_suffix,
}
import ../rules/plans { Plan, plans_for }
import ../rules/register { Barrier, Id, Register }
import ../store
import ../viewing
import ../wording { barrier_caption }

// A plan with more fixes is laid out only as it nears the window, since all of them together can
// have thousands of rows.
const most_laid_out = 100

pub view PlansScreen() {
  live plans = plans_for(store.register)

  register = store.register
  marked = register.barriers.filter(it => it.is_wont_fix)

  <PreviewBanner/>
  <div class="stack plans" tabindex="-1">
    <header class="screen-title">
      <hgroup>
        <h1>"What to fix so that each setup can finish"</h1>
        <p>
          "Fixes are listed as a player meets them. An essential one is in every plan for that setup."
        </p>
        if not viewing.previewed.is_empty() {
          <p>"These plans are for the game as it is, without the previewed fixes."</p>
        }
      </hgroup>
    </header>
    if register.setups.is_empty() {
      <p class="panel empty">"There are no play setups to plan for."</p>
    }
    if @plans.together is some(plan) {
      <Card id="together" title={together_heading} label={plan_size(plan)}>
        <p class="muted summary">{together_sentence(register, @plans, plan)}</p>
        <PlanDetails register={register} plan={plan} title={together_heading}/>
      </Card>
    }
    for at, setup in register.setups {
      outlook = @plans.outlooks.get(at) else continue
      <Card
        id="plan-{setup.id}"
        title={setup.name}
        label={outlook_label(outlook)}
        is_wanted={router.query("setup") == "{setup.id}"}
      >
        <p class="muted summary">{outlook_sentence(outlook)}</p>
        match outlook {
          :planned(plan) => <PlanDetails register={register} plan={plan} title={setup.name}/>
          :no_plan(marks) => <WontFixList
            register={register}
            barriers={marked.filter(it => marks.has(it.id))}
          />
          :needs_no_fixes | :unmapped => {}
        }
      </Card>
    }
    if not marked.is_empty() {
      <Card
        id="marked"
        title="Left out of every plan"
        label={marked.size.with_noun("barrier", "barriers")}
      >
        <WontFixList register={register} barriers={marked}/>
      </Card>
    }
  </div>
}

// A card takes the focus when Trace links to it, or when the row that had the focus goes.
view Card(id: HtmlName, title: Str, label: Str, is_wanted: Bool = false, children: view()) {
  <section
    id={id}
    class="panel plan"
    aria-labelledby="{id}-title"
    tabindex="-1"
    autofocus={is_wanted}
  >
    <header>
      <h2 id="{id}-title">{title}</h2>
      <strong class="size">{label}</strong>
    </header>
    children()
  </section>
}

view PlanDetails(register: Register, plan: Plan, title: Str) {
  ids = plan.barriers()
  is_shared = plan.outcomes.size > 1

  <div class="row">
    <button class="small" aria-label="Preview plan: {title}" on.click={preview(plan)}>
      <Icon name={icons.flask_conical}/>"Preview plan"
    </button>
    if viewing.previewed.map(it => it.id).sorted() == ids.sorted() {
      <a href="?screen=trace" on.click={preview(plan)}>"See the preview on the map"</a>
    }
  </div>
  <ol class="fixes" class.long={ids.size > most_laid_out}>
    for fix in plan.fixes {
      barrier = register.barrier(fix.barrier) else continue
      <li>
        <div class="barrier">
          <Title register={register} barrier={barrier}/>
          if is_shared {
            <small class="needed">{needed_sentence(register, fix)}</small>
          }
          <EssentialBadge id={barrier.id}/>
        </div>
        <MarkFixedButton id={barrier.id} name={barrier.name}/>
        <button
          class="small"
          aria-label="Won't fix: {barrier.name}"
          on.click={store.change_and_say(
            :set_wont_fix(barrier.id, true),
            "Marked “{barrier.name}” as “Won't fix”.",
          )}
        >
          "Won't fix"
        </button>
      </li>
    }
  </ol>
  <ul class="bare-list outcomes">
    for outcome in plan.outcomes {
      setup = register.setup(outcome.setup) else continue
      <li>
        if is_shared { <strong>"{setup.name}: "</strong> }
        "{verdict_prefix(register, outcome)} "
        <VerdictLabel verdict={outcome.verdict}/>
        {verdict_suffix(outcome)}
      </li>
    }
  </ul>
}

// A setup's own plan is shown for that setup on Trace.
fn preview(plan: Plan) {
  viewing.preview_only(plan.barriers())
  if plan.outcomes is [only] { viewing.choose_setup(only.setup) }
}

view WontFixList(register: Register, barriers: List<Barrier>) {
  <ul class="fixes">
    for barrier in barriers {
      <li>
        <div class="barrier">
          <Title register={register} barrier={barrier}/>
          <WontFixBadge id={barrier.id}/>
        </div>
        <button
          class="small"
          aria-label="Take the mark off: {barrier.name}"
          on.click={store.change_and_say(
            :set_wont_fix(barrier.id, false),
            "Took “Won't fix” off “{barrier.name}”.",
          )}
        >
          "Take the mark off"
        </button>
      </li>
    }
  </ul>
}

view Title(register: Register, barrier: Barrier) {
  <strong class="name">{barrier.name}</strong>
  <small>{barrier_caption(register, barrier)}</small>
}
