// Facts about meaning.stet's definitions, which the other proofs share. None of this runs.
import ./facts { Fact, has_setting_in_reach, is_due_again, is_freed, says }
import ./meaning {
  Trust, can_be_played, can_pass, is_full_trace, is_connected, is_detour, is_exhausted, is_path,
  is_playable, is_reached_before, is_worked_around,
}
import ./register { Barrier, Id, Link, Register, Setup, Spot }

// A full trace has every section that can be played, and hoping for the best loses none.
pub proof fn trace_has_every_play(
  register: Register,
  setup: Setup,
  trust: Trust,
  order: [Id],
  wider: Trust,
  passed: [Id],
) {
  require is_playable(register, setup, trust, order)
    and is_exhausted(register, setup, wider, passed)
  require wider == trust or wider is :untested_too

  claim every id in order { passed.has(id) }

  if order.size > 0 {
    trace_has_every_play(register, setup, trust, order[..order.size - 1], wider, passed)
  }
}

pub proof fn trace_is_what_can_be_played(
  register: Register,
  setup: Setup,
  trust: Trust,
  passed: [Id],
) {
  require is_full_trace(register, setup, trust, passed)

  claim every id: Id { passed.has(id) == can_be_played(register, setup, trust, id) }

  prove every order: List<Id> {
    if is_playable(register, setup, trust, order) {
      every id in order { passed.has(id) }
    }
  } by {
    trace_has_every_play(register, setup, trust, order, trust, passed)
  }
}

// A trace has only the register's own sections, so its size is a count of those.
pub proof fn trace_is_counted(register: Register, setup: Setup, trust: Trust, passed: [Id]) {
  require register.is_sound()
    and is_full_trace(register, setup, trust, passed)
    and passed.all_distinct(id => id)

  claim passed.size == register.sections.count(it => can_be_played(register, setup, trust, it.id))

  trace_is_what_can_be_played(register, setup, trust, passed)
  counted = register.sections.filter(it => can_be_played(register, setup, trust, it.id))
  prove every id in passed { register.has_section(id) }

  pigeonhole(passed, id => id, counted.map(it => it.id))
  pigeonhole(counted, it => it.id, passed)
}

pub proof fn detours_are_within(
  register: Register,
  setup: Setup,
  trust: Trust,
  spot: Spot,
  passed: [Id],
) {
  claim if is_exhausted(register, setup, trust, passed) {
    every place: Id {
      if is_reached_before(register, setup, trust, spot, place) { passed.has(place) }
    }
  }

  prove every order: List<Id> {
    if is_exhausted(register, setup, trust, passed)
        and is_detour(register, setup, trust, spot, order) {
      every id in order { passed.has(id) }
    }
  } by {
    trace_has_every_play(register, setup, trust, order, trust, passed)
  }
}

// Until a barrier is worked around, the player hasn't got past it. So the first of its settings
// that they come to is before it.
pub proof fn first_setting_comes_before(
  register: Register,
  setup: Setup,
  trust: Trust,
  barrier: Barrier,
  order: [Id],
) {
  require register.barriers.has(barrier) and barrier.affects(setup)
  require is_playable(register, setup, trust, order)
    and is_worked_around(register, order, barrier.id)

  claim any place in order {
    is_worked_around(register, [place], barrier.id)
      and is_reached_before(register, setup, trust, barrier.spot, place)
  }

  earlier = order[..order.size - 1]
  if is_worked_around(register, earlier, barrier.id) {
    first_setting_comes_before(register, setup, trust, barrier, earlier)
  } else {
    // The barrier stood in the way at every step, so this whole play went around it.
    prove is_detour(register, setup, trust, barrier.spot, order)
  }
}

// Each section of a play is entered from an earlier one, so a path leads back to the start.
proof fn has_path_back(register: Register, setup: Setup, trust: Trust, order: [Id], at: Int) {
  require is_playable(register, setup, trust, order) and 0 <= at < order.size <= Size.max_items()
  decreases at

  claim any path: List<Id> {
    is_path(register, path) and path[path.size - 1] == order[at] and path.size <= at + 1
  }

  if register.start == order[at] {
    prove is_path(register, order[at..at + 1])
  } else if order[..at].find_where(from => register.links.has(Link { from, to: order[at] }))
      is some(earlier) {
    has_path_back(register, setup, trust, order, earlier)
    prove every path: List<Id> {
      if is_path(register, path) and path[path.size - 1] == order[earlier] {
        is_path(register, path + [order[at]])
      }
    }
  }
}

pub proof fn played_is_connected(register: Register, setup: Setup, trust: Trust, order: [Id]) {
  require is_playable(register, setup, trust, order) and order.size <= Size.max_items()

  claim every at in 0..order.size { is_connected(register, order[at]) } by {
    has_path_back(register, setup, trust, order, at)
  }
}

pub spec fn differs_in_tests(one: Register, other: Register) -> Bool {
  identical(other, Register { ..one, setups: other.setups })
    and other.setups.size == one.setups.size
    and every at, setup in one.setups {
      other.setups[at].id == setup.id and other.setups[at].limits == setup.limits
    }
}

// Whatever lets the one player through a section lets the other through too, tests aside.
pub spec fn is_no_harder(one: Register, setup: Setup, other: Register, other_setup: Setup) -> Bool {
  every passed: List<Id> {
    every section: Id {
      if can_pass(one, setup, :untested_too, passed, section) {
        can_pass(other, other_setup, :untested_too, passed, section)
      }
    }
  }
}

pub proof fn reach_carries_over(one: Register, setup: Setup, other: Register, other_setup: Setup) {
  require is_no_harder(one, setup, other, other_setup)

  claim every id: Id {
    if can_be_played(one, setup, :untested_too, id) {
      can_be_played(other, other_setup, :untested_too, id)
    }
  }
}

// Where the start, the connections and the ways around barriers are the same, a player who meets no
// new barrier gets at least as far.
pub proof fn fewer_barriers_shut_nothing(
  one: Register,
  setup: Setup,
  other: Register,
  other_setup: Setup,
) {
  require every fact: Fact {
    if fact is :start(_) | :link(_) | :workaround(_) | :place(_, _) {
      says(one, fact) == says(other, fact)
    }
  }

  require every barrier in other.barriers { barrier.is_fixed or one.barriers.has(barrier) }
  require every demand in other_setup.limits { setup.limits.has(demand) }

  claim every id: Id {
    if can_be_played(one, setup, :untested_too, id) {
      can_be_played(other, other_setup, :untested_too, id)
    }
  }

  claim every barrier: Id {
    if has_setting_in_reach(one, setup, barrier) {
      has_setting_in_reach(other, other_setup, barrier)
    }
  }

  prove every id: Id { says(one, :start(id)) == says(other, :start(id)) }
  prove every link in one.links { says(one, :link(link)) and says(other, :link(link)) }
  prove every it in one.workarounds { says(one, :workaround(it)) and says(other, :workaround(it)) }
  prove every setting in one.settings {
    every place in setting.places {
      says(one, :place(setting.id, place)) and says(other, :place(setting.id, place))
    }
  }

  prove every passed: List<Id> {
    every barrier: Id {
      if is_worked_around(one, passed, barrier) { is_worked_around(other, passed, barrier) }
    }
  }

  reach_carries_over(one, setup, other, other_setup)
}

// Taking tests away puts no setting out of reach, and none into it.
pub proof fn tests_decide_no_retest(
  before: Register,
  original: Id?,
  one: Register,
  other: Register,
) {
  require differs_in_tests(one, other)

  claim every fact: Fact {
    is_due_again(before, one, original, fact) == is_due_again(before, other, original, fact)
  }

  prove every at in 0..one.setups.size {
    every barrier: Id {
      has_setting_in_reach(one, one.setups[at], barrier)
        == has_setting_in_reach(other, other.setups[at], barrier)
    }
  } by {
    reach_carries_over(one, one.setups[at], other, other.setups[at])
    reach_carries_over(other, other.setups[at], one, one.setups[at])
  }
}
