// What remains untested, and which of those tests are worth doing first.
import ./lemmas { trace_is_counted }
import ./meaning { can_be_played, can_enter, is_full_trace }
import ./progress { Progress, assess }
import ./register { Id, Register, Setup }
import ./trace { arrives_at, trace }

// Whether a tester with the setup could play their way to the section today.
pub table Access | label: Str {
  ready          | "Ready to test"
  later          | "After other tests"
  out_of_reach   | "Out of reach"
}

// A section that hasn't been tested with a setup.
// `confirms` is how many sections become passable if the test finds nothing new.
pub data MissingTest { setup: Id, section: Id, access: Access, confirms: Int }

// The setup as it would be once this section was tested.
fn with_tested(setup: Setup, section: Id) -> Setup {
  claim result.limits == setup.limits and result.tested == setup.tested + [section]

  Setup { ..setup, tested: setup.tested + [section] }
}

spec fn passable_count(register: Register, setup: Setup) -> Int {
  register.sections.count(section => can_be_played(register, setup, :tested_only, section.id))
}

// The test has the right access for this setup, and the right count of what it would confirm.
spec fn is_rated(
  register: Register,
  setup: Setup,
  progress: Progress,
  missing: MissingTest,
) -> Bool {
  is_ready = can_enter(register, setup, progress.sure, missing.section)
  is_hoped = can_enter(register, setup, progress.hoped, missing.section)
  match missing.access {
    :ready => is_ready
      and if with_tested(setup, missing.section) returns after {
        missing.confirms == passable_count(register, after) - passable_count(register, setup)
      }
    :later => not is_ready and is_hoped and missing.confirms == 0
    :out_of_reach => not is_ready and not is_hoped and missing.confirms == 0
  }
}

spec fn are_rated(register: Register, list: [MissingTest]) -> Bool {
  every missing in list {
    every setup in register.setups {
      if setup.id == missing.setup and assess(register, setup) returns progress {
        is_rated(register, setup, progress, missing)
      }
    }
  }
}

// Lists every section that hasn't been tested with every setup, with the most useful test first.
pub fn missing_tests(register: Register) -> List<MissingTest> {
  claim every setup in register.setups {
    every section in register.sections {
      setup.tested.has(section.id)
        or (any missing in result { missing.setup == setup.id and missing.section == section.id })
    }
  }

  claim every missing in result {
    any setup in register.setups {
      setup.id == missing.setup and not setup.tested.has(missing.section)
    }
  }

  claim if register.is_sound() { are_rated(register, result) }
  claim every at in 1..result.size {
    (first, next) = (result[at - 1], result[at])
    Int(first.access) < Int(next.access)
      or (first.access == next.access and first.confirms >= next.confirms)
  }

  var found = List<MissingTest>()
  for setup in register.setups {
    invariant if register.is_sound() { are_rated(register, found) }

    progress = assess(register, setup)
    for section in register.sections {
      if not setup.tested.has(section.id) {
        found.push(missing_test_at(register, setup, progress, section.id))
      }
    }
  }

  found.sort_by(missing => (Int(missing.access), -missing.confirms))
  found
}

fn missing_test_at(
  register: Register,
  setup: Setup,
  progress: Progress,
  section: Id,
) -> MissingTest {
  proved require is_full_trace(register, setup, :tested_only, progress.sure)
    and progress.sure.all_distinct(id => id)
  claim result.setup == setup.id and result.section == section
  claim if register.is_sound() { is_rated(register, setup, progress, result) }

  access = access_to(register, setup, progress, section)
  if access is not :ready {
    return MissingTest { setup: setup.id, section, access, confirms: 0 }
  }

  tested = with_tested(setup, section)
  after = trace(register, tested, :tested_only)
  proof if register.is_sound() {
    trace_is_counted(register, setup, :tested_only, progress.sure)
    trace_is_counted(register, tested, :tested_only, after)
  }

  MissingTest { setup: setup.id, section, access, confirms: after.size - progress.sure.size }
}

fn access_to(register: Register, setup: Setup, progress: Progress, section: Id) -> Access {
  if arrives_at(register, setup, progress.sure, section) {
    :ready
  } else if arrives_at(register, setup, progress.hoped, section) {
    :later
  } else {
    :out_of_reach
  }
}
