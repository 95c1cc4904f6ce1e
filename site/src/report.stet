// A report in Markdown, for the people who will make the fixes.
import ./rules/findings { findings_for }
import ./rules/progress { assess }
import ./rules/ranking { Fix, rank }
import ./rules/register { Register, Setup }
import ./wording { effect_sentence, gain_sentence, listed, spot_name, verdict_sentence }

pub fn report(register: Register) -> Text {
  var blocks: List<Text> = ["# Access report: {register.game}", "## How far each setup gets"]
  for setup in register.setups { blocks.extend(setup_blocks(register, setup)) }

  fixes = rank(register, register.setups)
  blocks.push("## Open barriers, by the sections that a fix would unlock")
  blocks.push(
    if fixes.is_empty() {
      "There are none."
    } else {
      "A section counts once for each setup that gains it."
    }
  )
  for at, fix in fixes { blocks.extend(fix_blocks(register, fix, at + 1)) }

  blocks.join("\n\n") + "\n"
}

fn setup_blocks(register: Register, setup: Setup) -> List<Text> {
  progress = assess(register, setup)
  findings = findings_for(register, setup, progress)
  var points: List<Text> = [
    "Passable sections: {progress.count(:passable)} of {register.sections.size}",
  ]
  for (menu, standing) in findings.menus { points.push("{menu.name}: {standing.label}") }
  for barrier in findings.stopping {
    effect = effect_sentence(register, setup, progress, barrier)
    points.push("Stopped by “{barrier.name}” ({spot_name(register, barrier.spot)}). {effect}")
  }

  if not findings.untested.is_empty() {
    points.push("Untested: {listed(findings.untested.map(it => it.name))}")
  }

  [
    "### {setup.name}: {progress.verdict.label}",
    verdict_sentence(register, progress),
    bullets(points),
  ]
}

fn fix_blocks(register: Register, fix: Fix, place: Int) -> List<Text> {
  barrier = fix.barrier
  var points: List<Text> = [
    "Where: {spot_name(register, barrier.spot)}",
    "Demands: {barrier.demand.label}",
  ]
  if not barrier.notes.is_empty() { points.push("Notes: {barrier.notes.lines().join(" ")}") }
  for gain in fix.gains {
    setup = register.setup(gain.setup) else continue
    points.push("{setup.name} +{gain.unlocked()}. {gain_sentence(register, gain)}")
  }

  ["### {place}. {barrier.name} (+{fix.unlocked()})", bullets(points)]
}

fn bullets(points: [Text]) -> Text { points.map(point => "- {point}").join("\n") }
