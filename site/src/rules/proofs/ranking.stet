part of ranking

// A gain lists each unlocked section once, and lists nothing else.
proof fn gain_is_counted(
  register: Register,
  barrier: Barrier,
  fixed: Register,
  setup: Setup,
  gain: Gain,
) {
  require register.is_sound()
    and is_with_fixed(register, [barrier.id], fixed)
    and is_gain(register, fixed, setup, gain)
  require gain.passable.all_distinct(id => id) and gain.to_confirm.all_distinct(id => id)

  claim gain.passable.size + gain.to_confirm.size == unlocked_count(register, fixed, setup)

  listed = gain.passable + gain.to_confirm
  counted = register.sections.filter(it => is_unlocked(register, fixed, setup, it.id))
  prove every id in listed { register.has_section(id) }
  prove every id in listed {
    any section in counted { section.id == id }
  }

  pigeonhole(listed, id => id, counted.map(it => it.id))
  pigeonhole(counted, it => it.id, listed)
}

// Fixing a barrier that isn't in the way at the end of a trace lets the player get no further.
proof fn needless_fix_opens_nothing(
  register: Register,
  barrier: Barrier,
  fixed: Register,
  setup: Setup,
  trust: Trust,
  passed: [Id],
) {
  require register.barriers.has(barrier) and register.barriers.all_distinct(it => it.id)
  require is_with_fixed(register, [barrier.id], fixed)
    and is_exhausted(register, setup, trust, passed)
  require not is_in_the_way(register, setup, passed, barrier)

  claim every id: Id {
    if can_be_played(fixed, setup, trust, id) { passed.has(id) }
  }

  // The trace that ended without the fix would end at the same place with it.
  prove is_exhausted(fixed, setup, trust, passed)
  prove every order: List<Id> {
    if is_playable(fixed, setup, trust, order) {
      every id in order { passed.has(id) }
    }
  } by {
    trace_has_every_play(fixed, setup, trust, order, trust, passed)
  }
}
