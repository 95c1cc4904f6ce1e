// A report in Markdown, for the people who will make the fixes.
import ./markdown { Block }
import ./rules/findings { findings_for }
import ./rules/progress { Progress, assess }
import ./rules/ranking { Fix, rank }
import ./rules/register { Barrier, Register, Setup }
import ./wording {
  bypassed_heading, effect_sentence, gain_sentence, listed, mark_suffix, spot_name,
  verdict_sentence,
}

pub fn report(register: Register) -> Text {
  var blocks: List<Block> = [
    :heading(1, "Access report: {register.game}"),
    :heading(2, "How far each setup gets"),
  ]
  for setup in register.setups { blocks.extend(setup_blocks(register, setup)) }

  fixes = rank(register, register.setups)
  blocks.push(:heading(2, "Open barriers, by the sections that a fix would unlock"))
  blocks.push(
    if fixes.is_empty() {
      :paragraph("There are none.")
    } else {
      :paragraph("A section counts once for each setup that gains it.")
    }
  )
  for at, fix in fixes { blocks.extend(fix_blocks(register, fix, at + 1)) }

  markdown.write(blocks)
}

fn setup_blocks(register: Register, setup: Setup) -> List<Block> {
  progress = assess(register, setup)
  findings = findings_for(register, setup, progress)
  var points: List<Text> = [
    "Passable sections: {progress.count(:passable)} of {register.sections.size}",
  ]
  for (menu, standing) in findings.menus { points.push("{menu.name}: {standing.label}") }
  for barrier in findings.stopping {
    points.push("Stopped by {barrier_point(register, setup, progress, barrier)}")
  }

  for barrier in findings.bypassed {
    points.push("{bypassed_heading}: {barrier_point(register, setup, progress, barrier)}")
  }

  if not findings.untested.is_empty() {
    points.push("Untested: {listed(findings.untested.map(it => it.name))}")
  }

  [
    :heading(3, "{setup.name}: {progress.verdict.label}"),
    :paragraph(verdict_sentence(register, progress)),
    :bullets(points),
  ]
}

fn barrier_point(register: Register, setup: Setup, progress: Progress, barrier: Barrier) -> Text {
  effect = effect_sentence(register, setup, progress, barrier)
  "“{barrier.name}”{mark_suffix(barrier)} ({spot_name(register, barrier.spot)}). {effect}"
}

fn fix_blocks(register: Register, fix: Fix, place: Int) -> List<Block> {
  barrier = fix.barrier
  var points: List<Text> = [
    "Where: {spot_name(register, barrier.spot)}",
    "Demands: {barrier.demand.label}",
  ]
  if barrier.is_wont_fix { points.push("Marked “Won't fix”") }
  if not barrier.notes.is_empty() { points.push("Notes: {barrier.notes}") }
  for gain in fix.gains {
    setup = register.setup(gain.setup) else panic("a gain names a setup of the register")
    points.push("{setup.name} +{gain.unlocked()}. {gain_sentence(register, gain)}")
  }

  [:heading(3, "{place}. {barrier.name} (+{fix.unlocked()})"), :bullets(points)]
}
