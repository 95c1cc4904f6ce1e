// Facts about meaning.stet's definitions, which the other proofs share. None of this runs.
import ./meaning {
  Trust, is_detour, is_exhausted, is_playable, is_reached_before, is_worked_around,
}
import ./register { Barrier, Id, Register, Setup, Spot }

// A full trace has every section that can be played, and hoping for the best loses none.
pub proof fn trace_has_every_play(
  register: Register,
  setup: Setup,
  trust: Trust,
  order: [Id],
  wider: Trust,
  passed: [Id],
) {
  require is_playable(register, setup, trust, order)
    and is_exhausted(register, setup, wider, passed)
  require wider == trust or wider is :untested_too

  claim every id in order { passed.has(id) }

  if order.size > 0 {
    trace_has_every_play(register, setup, trust, order[..order.size - 1], wider, passed)
  }
}

pub proof fn detours_are_within(
  register: Register,
  setup: Setup,
  trust: Trust,
  spot: Spot,
  passed: [Id],
) {
  claim if is_exhausted(register, setup, trust, passed) {
    every place: Id {
      if is_reached_before(register, setup, trust, spot, place) { passed.has(place) }
    }
  }

  prove every order: List<Id> {
    if is_exhausted(register, setup, trust, passed)
        and is_detour(register, setup, trust, spot, order) {
      every id in order { passed.has(id) }
    }
  } by {
    trace_has_every_play(register, setup, trust, order, trust, passed)
  }
}

// Until a barrier is worked around, the player hasn't got past it. So the first of its settings
// that they come to is before it.
pub proof fn first_setting_comes_before(
  register: Register,
  setup: Setup,
  trust: Trust,
  barrier: Barrier,
  order: [Id],
) {
  require register.barriers.has(barrier) and barrier.affects(setup)
  require is_playable(register, setup, trust, order)
    and is_worked_around(register, order, barrier.id)

  claim any place in order {
    is_worked_around(register, [place], barrier.id)
      and is_reached_before(register, setup, trust, barrier.spot, place)
  }

  earlier = order[..order.size - 1]
  if is_worked_around(register, earlier, barrier.id) {
    first_setting_comes_before(register, setup, trust, barrier, earlier)
  } else {
    prove every at in 0..order.size { not is_worked_around(register, order[..at], barrier.id) }
    prove is_detour(register, setup, trust, barrier.spot, order)
    prove is_worked_around(register, [order[order.size - 1]], barrier.id)
  }
}
