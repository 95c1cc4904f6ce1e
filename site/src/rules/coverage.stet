// What remains untested, and which of those tests are worth doing first.
import ./progress { Progress, assess }
import ./register { Id, Register, Setup }
import ./trace { arrives_at, trace }

// Whether a tester with the setup could play their way to the section today.
pub table Access | label: Str {
  ready          | "Ready to test"
  later          | "After other tests"
  out_of_reach   | "Out of reach"
}

// `confirms` is how many sections become passable if the test finds nothing new.
pub data Gap { setup: Id, section: Id, access: Access, confirms: Int }

// Lists every section that hasn't been tested with every setup, with the most useful test first.
pub fn gaps(register: Register) -> List<Gap> {
  claim every setup in register.setups {
    every section in register.sections {
      setup.tested.has(section.id)
        or (any gap in result { gap.setup == setup.id and gap.section == section.id })
    }
  }

  claim every gap in result {
    any setup in register.setups { setup.id == gap.setup and not setup.tested.has(gap.section) }
  }

  var found = List<Gap>()
  for setup in register.setups {
    progress = assess(register, setup)
    for section in register.sections {
      if setup.tested.has(section.id) { continue }
      access = access_to(register, setup, progress, section.id)
      confirms = if access is :ready {
        confirmed_by(register, setup, progress, section.id)
      } else {
        0
      }

      found.push(Gap { setup: setup.id, section: section.id, access, confirms })
    }
  }

  found.sort_by(gap => (Int(gap.access), -gap.confirms))
  found
}

fn access_to(register: Register, setup: Setup, progress: Progress, section: Id) -> Access {
  if arrives_at(register, setup, progress.sure, section) {
    :ready
  } else if arrives_at(register, setup, progress.hoped, section) {
    :later
  } else {
    :out_of_reach
  }
}

fn confirmed_by(register: Register, setup: Setup, progress: Progress, section: Id) -> Int {
  after = trace(register, Setup { ..setup, tested: setup.tested + [section] }, :tested_only)
  after.size - progress.sure.size
}
