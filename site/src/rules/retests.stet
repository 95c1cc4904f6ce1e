// A tester who was stopped never played the rest of that section. So an edit that fixes the
// barrier, brings a setting for it into reach, or takes off the limit that it demands, takes their
// test away.
import ./facts { has_setting_in_reach, has_tests_of, is_due_again, is_freed, is_stopped_by, says }
import ./lemmas { trace_is_what_can_be_played }
import ./register { Id, Register, Setup }
import ./trace { has_setting, stops, trace }

// A test that has to be done again.
pub data Retest { setup: Id, section: Id }

// The tests in `after` that no longer count, now that an edit has made it out of `before`. If it
// made a copy of `original`, whatever stopped that setup counts as having stopped the copy.
pub fn retests(before: Register, after: Register, original: Id? = none) -> List<Retest> {
  claim if before.lists_each_once() and after.lists_each_once() {
    every retest: Retest {
      result.has(retest)
        == (says(after, :test(retest.setup, retest.section))
          and is_due_again(before, after, original, :test(retest.setup, retest.section)))
    }
  }

  var found = List<Retest>()
  for at, setup in after.setups {
    invariant if before.lists_each_once() {
      every retest: Retest {
        found.has(retest)
          == any it in after.setups[..at] { is_taken(before, after, original, it, retest) }
      }
    }

    earlier =
      before.setup(setup.id) else before.setups.first_where(it => original == it.id) else continue
    freed = freed_sections(before, earlier, after, setup)
    for section in setup.tested {
      if freed.has(section) { found.push(Retest { setup: setup.id, section }) }
    }
  }

  found
}

spec fn is_taken(
  before: Register,
  after: Register,
  original: Id?,
  setup: Setup,
  retest: Retest,
) -> Bool {
  setup.id == retest.setup and setup.tested.has(retest.section) and any earlier in before.setups {
    has_tests_of(before, original, setup.id, earlier)
      and is_freed(before, earlier, after, setup, retest.section)
  }
}

// The section of each barrier that stopped the setup, and that this edit has let it past.
fn freed_sections(before: Register, earlier: Setup, after: Register, setup: Setup) -> List<Id> {
  claim every section: Id {
    result.has(section) == is_freed(before, earlier, after, setup, section)
  }

  was_reached = trace(before, earlier, :untested_too)
  proof trace_is_what_can_be_played(before, earlier, :untested_too, was_reached)
  stopped_by =
    before.barriers.filter(it => stops(before, earlier, was_reached, it)).map(it => it.id)
  prove every id: Id { stopped_by.has(id) == is_stopped_by(before, earlier, id) }
  if stopped_by.is_empty() { return [] }

  reached = trace(after, setup, :untested_too)
  proof trace_is_what_can_be_played(after, setup, :untested_too, reached)
  taken_off = earlier.limits.filter(demand => not setup.limits.has(demand))
  after.barriers
    .filter(it => stopped_by.has(it.id))
    .filter(it => it.is_fixed or taken_off.has(it.demand) or has_setting(after, reached, it.id))
    .map(barrier => barrier.spot.section())
}
