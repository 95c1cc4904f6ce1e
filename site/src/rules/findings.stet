// The barriers and menus that explain one setup's progress, sorted into the lists that are shown.
import ./effects { effect_of, is_met }
import ./meaning { can_enter, is_worked_around }
import ./progress { Progress, Standing }
import ./register { Barrier, Register, Section, Setup }
import ./trace { arrives_at }

// `stopping` has the barriers that the player gets as far as, and `further_on` has those that would
// stop them too, if they got there. Neither has one on a connection to a section that they have
// another way into, which goes in `bypassed`. `worked_around` has those that they meet and have a
// setting for.
pub data Findings {
  menus: List<(Section, Standing)> = [],
  stopping: List<Barrier> = [],
  bypassed: List<Barrier> = [],
  further_on: List<Barrier> = [],
  worked_around: List<Barrier> = [],
  untested: List<Section> = [],
}

pub fn findings_for(register: Register, setup: Setup, progress: Progress) -> Findings {
  // Every place where a setting is switched on is listed, with its own standing.
  claim every at, section in register.sections {
    if section.kind is :menu
        or any setting in register.settings { setting.places.has(section.id) } {
      at < progress.standings.size and result.menus.has((section, progress.standings[at]))
    }
  }

  claim every (menu, standing) in result.menus {
    any at, section in register.sections {
      section == menu and progress.standings.get(at) == standing
    }
  }

  claim every section: Section {
    result.untested.has(section)
      == (register.sections.has(section) and not setup.tested.has(section.id))
  }

  // A barrier is listed as being in the way unless one of its settings is in reach.
  claim every barrier: Barrier {
    is_listed = register.barriers.has(barrier) and barrier.affects(setup)
    has_setting = is_worked_around(register, progress.sure, barrier.id)
      or is_worked_around(register, progress.hoped, barrier.id)
    is_reached = is_met(register, setup, progress, barrier)
    has_other_way =
      barrier.spot is :along(link) and can_enter(register, setup, progress.hoped, link.to)
    is_blamed = is_listed and not has_setting and not has_other_way
    result.stopping.has(barrier) == (is_blamed and is_reached)
      and result.further_on.has(barrier) == (is_blamed and not is_reached)
      and result.bypassed.has(barrier) == (is_listed and not has_setting and has_other_way)
      and result.worked_around.has(barrier) == (is_listed and has_setting and is_reached)
  }

  // No barrier is blamed for keeping the player out of a section that they can get into.
  claim every barrier: Barrier {
    if (result.stopping.has(barrier) or result.further_on.has(barrier))
        and barrier.spot is :along(link) {
      not can_enter(register, setup, progress.hoped, link.to)
    }
  }

  var findings = Findings { untested: register.sections.filter(it => not setup.tested.has(it.id)) }
  for at, section in register.sections {
    if is_menu(register, section) { findings.menus.push((section, progress.standings[at])) }
  }

  for barrier in register.barriers {
    match (
      effect_of(register, setup, progress, barrier),
      is_met(register, setup, progress, barrier),
    ) {
      (:in_the_way, _) if is_bypassed(register, setup, progress, barrier) => {
        findings.bypassed.push(barrier)
      }
      (:in_the_way, true) => findings.stopping.push(barrier)
      (:in_the_way, false) => findings.further_on.push(barrier)
      (:worked_around | :maybe_worked_around, true) => findings.worked_around.push(barrier)
      else => {}
    }
  }

  findings
}

fn is_bypassed(register: Register, setup: Setup, progress: Progress, barrier: Barrier) -> Bool {
  barrier.spot is :along(link) and arrives_at(register, setup, progress.hoped, link.to)
}

// Any section where a setting is switched on serves as a settings menu, whatever it's called.
fn is_menu(register: Register, section: Section) -> Bool {
  section.kind is :menu or register.settings.any(setting => setting.places.has(section.id))
}
