part of retest_promises

proof fn reach_is_hoped_for(register: Register, setup: Setup) {
  claim if assess(register, setup) returns progress {
    every barrier: Id {
      is_worked_around(register, progress.hoped, barrier)
        == has_setting_in_reach(register, setup, barrier)
    }
  } by {
    if assess(register, setup) returns progress {
      trace_is_what_can_be_played(register, setup, :untested_too, progress.hoped)
    }
  }
}

proof fn stopper_is_freed(before: Register, earlier: Setup, after: Register, setup: Setup) {
  require every section in setup.tested { not is_freed(before, earlier, after, setup, section) }

  claim awaits_retests(before, earlier, after, setup)

  reach_is_hoped_for(before, earlier)
  reach_is_hoped_for(after, setup)
}

// `other` is the same game with the same setups, but for its tests and some fixes.
spec fn has_only_fixes(one: Register, other: Register) -> Bool {
  one.lists_each_once()
    and other.lists_each_once()
    and (every fact: Fact {
      fact is :test(_, _) | :barrier(_) or says(one, fact) == says(other, fact)
    })
    and every barrier in other.barriers { barrier.is_fixed or one.barriers.has(barrier) }
}

proof fn fixes_shut_nothing(one: Register, earlier: Setup, other: Register, setup: Setup) {
  require has_only_fixes(one, other)
  require one.setups.has(earlier) and other.setups.has(setup) and earlier.id == setup.id

  claim every id: Id {
    if can_be_played(one, earlier, :untested_too, id) {
      can_be_played(other, setup, :untested_too, id)
    }
  }

  claim every barrier: Id {
    if has_setting_in_reach(one, earlier, barrier) { has_setting_in_reach(other, setup, barrier) }
  }

  prove every demand in setup.limits {
    says(other, :limit(setup.id, demand))
      and says(one, :limit(setup.id, demand))
      and earlier.limits.has(demand)
  }

  fewer_barriers_shut_nothing(one, earlier, other, setup)
}

// Recording a test calls for no other.
proof fn a_test_frees_nothing(one: Register, other: Register) {
  require one.lists_each_once() and other.lists_each_once()
  require every fact: Fact { fact is :test(_, _) or says(one, fact) == says(other, fact) }

  claim every fact: Fact { not is_due_again(one, other, none, fact) }

  prove every it in one.barriers { says(one, :barrier(it)) and says(other, :barrier(it)) }
  prove every earlier in one.setups {
    every setup in other.setups {
      if earlier.id == setup.id {
        every section: Id { not is_freed(one, earlier, other, setup, section) }
      }
    }
  } by {
    prove every demand in earlier.limits {
      says(one, :limit(setup.id, demand)) and says(other, :limit(setup.id, demand))
    }

    fixes_shut_nothing(other, setup, one, earlier)
  }
}

proof fn verdict_is_no_worse(one: Register, earlier: Setup, other: Register, setup: Setup) {
  require has_only_fixes(one, other)
  require one.setups.has(earlier) and other.setups.has(setup) and earlier.id == setup.id

  claim is_no_worse(one, earlier, other, setup)

  fixes_shut_nothing(one, earlier, other, setup)
  prove every it in one.sections { says(one, :section(it)) and says(other, :section(it)) }
  prove every it in other.sections { says(other, :section(it)) and says(one, :section(it)) }
  prove every id: Id { says(one, :start(id)) == says(other, :start(id)) }
  prove every link in other.links { says(other, :link(link)) and says(one, :link(link)) }
  prove every path: List<Id> {
    if is_path(other, path) { is_path(one, path) }
  }

  prove if has_route(other) { has_route(one) }
  if assess(one, earlier) returns was and assess(other, setup) returns now {
    trace_is_what_can_be_played(one, earlier, :untested_too, was.hoped)
    trace_is_what_can_be_played(other, setup, :untested_too, now.hoped)
  }
}

// These two changes remove nothing, so they leave no loose ends to drop.
proof fn drops_only_tests(before: Register, change: Change, after: Register) {
  require is_applied(before, change, after) and change is :set_fixed(_, _) | :set_tested(_, _, _)

  claim every fact: Fact {
    fact is :test(_, _) or says(after, fact) == is_meant(before, change, fact)
  }

  claim every fact: Fact {
    if says(before, fact) { is_grounded(after, fact) }
  }

  prove every it in before.sections { says(after, :section(it)) }
  prove every it in before.links { says(after, :link(it)) }
  prove every it in before.settings { says(after, :setting(it.id, it.name)) }
  prove every it in before.barriers {
    if change is :set_fixed(id, is_fixed) and id == it.id {
      says(after, :barrier(Barrier {
        ..it,
        is_fixed,
        is_wont_fix: it.is_wont_fix and not is_fixed,
      }))
    } else {
      says(after, :barrier(it))
    }
  }
}

proof fn a_test_is_added(before: Register, retest: Retest, after: Register) {
  require is_applied(before, :set_tested(retest.setup, retest.section, true), after)
  require before.has_section(retest.section) and any it in before.setups { it.id == retest.setup }

  claim every fact: Fact {
    says(after, fact) == (says(before, fact) or fact == :test(retest.setup, retest.section))
  }

  drops_only_tests(before, :set_tested(retest.setup, retest.section, true), after)
  a_test_frees_nothing(before, after)
  prove every it in before.sections { says(after, :section(it)) }
}
