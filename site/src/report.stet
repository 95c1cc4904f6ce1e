// A report in Markdown, for the people who will make the fixes.
import ./markdown { Block }
import ./plan_wording {
  essential_sentence, needed_sentence, outlook_label, outlook_sentence, plan_size, together_heading,
  together_sentence, verdict_prefix, verdict_suffix,
}
import ./rules/essentials { essential_for }
import ./rules/findings { findings_for }
import ./rules/plans { Plan, plans_for }
import ./rules/ranking { Fix, rank }
import ./rules/register { Barrier, Id, Register, Setup }
import ./rules/traced { Traced }
import ./wording {
  bypassed_heading, effect_sentence, gain_sentence, listed, spot_name, verdict_sentence,
  wont_fix_suffix,
}

pub fn report(register: Register) -> Text {
  var blocks: List<Block> = [
    :heading(1, "Access report: {register.game}"),
    :heading(2, "How far each setup gets"),
  ]
  for setup in register.setups { blocks.extend(setup_blocks(register, setup)) }

  essential = essential_for(register)
  blocks.extend(plans_blocks(register, essential))

  fixes = rank(register, register.setups)
  blocks.push(:heading(2, "Open barriers, by the sections that a fix would unlock"))
  blocks.push(
    if fixes.is_empty() {
      :paragraph("There are none.")
    } else {
      :paragraph("A section counts once for each setup that gains it.")
    }
  )
  for at, fix in fixes { blocks.extend(fix_blocks(register, essential, fix, at + 1)) }

  markdown.write(blocks)
}

fn setup_blocks(register: Register, setup: Setup) -> List<Block> {
  traced = Traced(register, setup)
  progress = traced.progress
  findings = findings_for(register, setup, progress)
  var points: List<Text> = [
    "Passable sections: {progress.count(:passable)} of {register.sections.size}",
  ]
  for (menu, standing) in findings.menus { points.push("{menu.name}: {standing.label}") }
  for barrier in findings.stopping {
    points.push("Stopped by {barrier_point(register, traced, barrier)}")
  }

  for barrier in findings.bypassed {
    points.push("{bypassed_heading}: {barrier_point(register, traced, barrier)}")
  }

  if not findings.untested.is_empty() {
    points.push("Untested: {listed(findings.untested.map(it => it.name))}")
  }

  [
    :heading(3, "{setup.name}: {progress.verdict.label}"),
    :paragraph(verdict_sentence(register, progress)),
    :bullets(points),
  ]
}

fn barrier_point(register: Register, traced: Traced, barrier: Barrier) -> Text {
  effect = effect_sentence(register, traced, barrier)
  "{named(register, barrier.id)}. {effect}"
}

fn plans_blocks(register: Register, essential: Map<Id, List<Text>>) -> List<Block> {
  plans = plans_for(register)
  var blocks: List<Block> = [:heading(2, "What to fix so that each setup can finish")]
  if register.setups.is_empty() {
    blocks.push(:paragraph("There are no play setups to plan for."))
  }

  if plans.together is some(plan) {
    blocks.push(:heading(3, "{together_heading}: {plan_size(plan)}"))
    blocks.push(:paragraph(together_sentence(register, plans, plan)))
    blocks.extend(plan_blocks(register, essential, plan))
  }

  for at, setup in register.setups {
    outlook = plans.outlooks[at]
    blocks.push(:heading(3, "For {setup.name}: {outlook_label(outlook)}"))
    blocks.push(:paragraph(outlook_sentence(outlook)))
    match outlook {
      :planned(plan) => blocks.extend(plan_blocks(register, essential, plan))
      :no_plan(marks) => blocks.push(:bullets(marks.map(id => named(register, id))))
      :needs_no_fixes | :unmapped => {}
    }
  }

  blocks
}

fn plan_blocks(register: Register, essential: Map<Id, List<Text>>, plan: Plan) -> List<Block> {
  steps = plan.fixes.map(fix => {
    var text = "{named(register, fix.barrier)}."
    if plan.outcomes.size > 1 { text.add(" {needed_sentence(register, fix)}.") }
    if essential.get(fix.barrier) is some(setups) { text.add(" {essential_sentence(setups)}.") }
    text
  })

  outcomes = plan.outcomes.map(outcome => {
    setup = register.setup(outcome.setup) else panic("a plan is for setups of the register")
    "{setup.name}: {verdict_prefix(register, outcome)} {outcome.verdict.label}{verdict_suffix(outcome)}."
  })

  [:steps(steps), :bullets(outcomes)]
}

fn named(register: Register, id: Id) -> Text {
  barrier = register.barrier(id) else panic("a plan names barriers of the register")
  "“{barrier.name}”{wont_fix_suffix(barrier)} ({spot_name(register, barrier.spot)})"
}

fn fix_blocks(
  register: Register,
  essential: Map<Id, List<Text>>,
  fix: Fix,
  place: Int,
) -> List<Block> {
  barrier = fix.barrier
  var points: List<Text> = [
    "Where: {spot_name(register, barrier.spot)}",
    "Demands: {barrier.demand.label}",
  ]
  if essential.get(barrier.id) is some(setups) { points.push(essential_sentence(setups)) }
  if barrier.is_wont_fix { points.push("Marked “Won't fix”") }
  if not barrier.notes.is_empty() { points.push("Notes: {barrier.notes}") }
  for gain in fix.gains {
    setup = register.setup(gain.setup) else panic("a gain names a setup of the register")
    points.push("{setup.name} +{gain.unlocked()}. {gain_sentence(register, gain)}")
  }

  [:heading(3, "{place}. {barrier.name} (+{fix.unlocked()})"), :bullets(points)]
}
