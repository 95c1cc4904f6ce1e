// The barriers and menus that explain one setup's progress, sorted into the lists that are shown.
import ./effects { effect_of, is_met }
import ./progress { Progress, Standing }
import ./register { Barrier, Register, Section, Setup }

// `stopping` has the barriers that the player gets as far as, and `further_on` has those that would
// stop them too, if they got there. `worked_around` has those that they meet and have a setting
// for.
pub data Findings {
  menus: List<(Section, Standing)> = [],
  stopping: List<Barrier> = [],
  further_on: List<Barrier> = [],
  worked_around: List<Barrier> = [],
  untested: List<Section> = [],
}

pub fn findings_for(register: Register, setup: Setup, progress: Progress) -> Findings {
  var findings = Findings { untested: register.sections.filter(it => not setup.tested.has(it.id)) }
  for at, section in register.sections {
    if is_menu(register, section) { findings.menus.push((section, progress.standings[at])) }
  }

  for barrier in register.barriers {
    match (
      effect_of(register, setup, progress, barrier),
      is_met(register, setup, progress, barrier),
    ) {
      (:in_the_way, true) => findings.stopping.push(barrier)
      (:in_the_way, false) => findings.further_on.push(barrier)
      (:worked_around | :maybe_worked_around, true) => findings.worked_around.push(barrier)
      else => {}
    }
  }

  findings
}

// Any section where a setting is switched on serves as a settings menu, whatever it's called.
fn is_menu(register: Register, section: Section) -> Bool {
  section.kind is :menu or register.settings.any(setting => setting.places.has(section.id))
}
