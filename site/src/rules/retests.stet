// A tester who was stopped never played the rest of that section. So an edit that fixes the
// barrier, or brings a setting for it into reach, takes their test away.
import ./register { Id, Register, Setup }
import ./trace { has_setting, stops, trace }

// A test that has to be done again.
pub data Retest { setup: Id, section: Id }

// The tests in `after` that no longer count, now that an edit has made it out of `before`.
pub fn retests(before: Register, after: Register) -> List<Retest> {
  after.setups.flat_map(setup => {
    earlier = before.setup(setup.id) else return List<Retest>()
    freed = freed_sections(before, earlier, after, setup)
    setup.tested.filter(id => freed.has(id)).map(section => Retest { setup: setup.id, section })
  })
}

// The section of each barrier that stopped the setup, and is now fixed or has a setting in reach.
fn freed_sections(before: Register, earlier: Setup, after: Register, setup: Setup) -> List<Id> {
  was_reached = trace(before, earlier, :untested_too)
  stopped_by =
    before.barriers.filter(it => stops(before, earlier, was_reached, it)).map(it => it.id)
  if stopped_by.is_empty() { return [] }

  reached = trace(after, setup, :untested_too)
  after.barriers
    .filter(it => stopped_by.has(it.id) and (it.is_fixed or has_setting(after, reached, it.id)))
    .map(barrier => barrier.spot.section())
}
