// What remains untested, and which of those tests are worth doing first.
import ./lemmas { trace_is_counted }
import ./meaning { can_be_played, can_enter, is_full_trace }
import ./progress { Progress, assess }
import ./register { Id, Register, Setup }
import ./trace { arrives_at, trace }

// Whether a tester with the setup could play their way to the section today.
pub table Access | label: Str {
  ready          | "Ready to test"
  later          | "After other tests"
  out_of_reach   | "Out of reach"
}

// `confirms` is how many sections become passable if the test finds nothing new.
pub data Gap { setup: Id, section: Id, access: Access, confirms: Int }

// The setup as it would be once this section was tested.
fn with_tested(setup: Setup, section: Id) -> Setup {
  claim result.limits == setup.limits and result.tested == setup.tested + [section]

  Setup { ..setup, tested: setup.tested + [section] }
}

spec fn passable_count(register: Register, setup: Setup) -> Int {
  register.sections.count(section => can_be_played(register, setup, :tested_only, section.id))
}

// The gap has the right access for this setup, and the right count of what it would confirm.
spec fn is_rated(register: Register, setup: Setup, progress: Progress, gap: Gap) -> Bool {
  is_ready = can_enter(register, setup, progress.sure, gap.section)
  is_hoped = can_enter(register, setup, progress.hoped, gap.section)
  match gap.access {
    :ready => is_ready
      and if with_tested(setup, gap.section) returns after {
        gap.confirms == passable_count(register, after) - passable_count(register, setup)
      }
    :later => not is_ready and is_hoped and gap.confirms == 0
    :out_of_reach => not is_ready and not is_hoped and gap.confirms == 0
  }
}

spec fn are_rated(register: Register, list: [Gap]) -> Bool {
  every gap in list {
    every setup in register.setups {
      if setup.id == gap.setup and assess(register, setup) returns progress {
        is_rated(register, setup, progress, gap)
      }
    }
  }
}

// Lists every section that hasn't been tested with every setup, with the most useful test first.
pub fn gaps(register: Register) -> List<Gap> {
  claim every setup in register.setups {
    every section in register.sections {
      setup.tested.has(section.id)
        or (any gap in result { gap.setup == setup.id and gap.section == section.id })
    }
  }

  claim every gap in result {
    any setup in register.setups { setup.id == gap.setup and not setup.tested.has(gap.section) }
  }

  claim if register.is_sound() { are_rated(register, result) }
  claim every at in 1..result.size {
    (first, next) = (result[at - 1], result[at])
    Int(first.access) < Int(next.access)
      or (first.access == next.access and first.confirms >= next.confirms)
  }

  var found = List<Gap>()
  for setup in register.setups {
    invariant if register.is_sound() { are_rated(register, found) }

    progress = assess(register, setup)
    for section in register.sections {
      if not setup.tested.has(section.id) {
        found.push(gap_at(register, setup, progress, section.id))
      }
    }
  }

  found.sort_by(gap => (Int(gap.access), -gap.confirms))
  found
}

fn gap_at(register: Register, setup: Setup, progress: Progress, section: Id) -> Gap {
  proved require is_full_trace(register, setup, :tested_only, progress.sure)
    and progress.sure.all_distinct(id => id)
  claim result.setup == setup.id and result.section == section
  claim if register.is_sound() { is_rated(register, setup, progress, result) }

  access = access_to(register, setup, progress, section)
  if access is not :ready { return Gap { setup: setup.id, section, access, confirms: 0 } }

  tested = with_tested(setup, section)
  after = trace(register, tested, :tested_only)
  proof if register.is_sound() {
    trace_is_counted(register, setup, :tested_only, progress.sure)
    trace_is_counted(register, tested, :tested_only, after)
  }

  Gap { setup: setup.id, section, access, confirms: after.size - progress.sure.size }
}

fn access_to(register: Register, setup: Setup, progress: Progress, section: Id) -> Access {
  if arrives_at(register, setup, progress.sure, section) {
    :ready
  } else if arrives_at(register, setup, progress.hoped, section) {
    :later
  } else {
    :out_of_reach
  }
}
