part of copy_promises

// The two differ only in their setups.
spec fn is_same_game(one: Register, other: Register) -> Bool {
  one.is_sound() and other.is_sound() and every fact: Fact {
    fact is :setup(_, _) | :limit(_, _) | :test(_, _) or says(one, fact) == says(other, fact)
  }
}

// A copy removes nothing, so it leaves no loose ends to drop.
proof fn game_is_kept(before: Register, change: Change, after: Register) {
  require is_applied(before, change, after) and change is :copy_setup(_, _, _, _)

  claim is_same_game(before, after)
  claim every fact: Fact {
    if says(before, fact) { is_grounded(after, fact) }
  }

  prove every it in before.sections { says(after, :section(it)) }
  prove every it in before.links { says(after, :link(it)) }
  prove every it in before.settings { says(after, :setting(it.id, it.name)) }
  prove every it in before.barriers { says(after, :barrier(it)) }
}

// In the same game, a setup that still has all its limits reaches no setting that it didn't.
proof fn nothing_is_freed(before: Register, earlier: Setup, after: Register, setup: Setup) {
  require is_same_game(before, after)
  require every demand in earlier.limits { setup.limits.has(demand) }

  claim every section: Id { not is_freed(before, earlier, after, setup, section) }

  prove every it in before.barriers { says(before, :barrier(it)) and says(after, :barrier(it)) }

  fewer_barriers_shut_nothing(after, setup, before, earlier)
}

proof fn others_keep_their_tests(before: Register, original: Id, after: Register) {
  require is_same_game(before, after)
  require every setup in before.setups {
    every demand in setup.limits { says(after, :limit(setup.id, demand)) }
  }

  claim every fact: Fact {
    if says(before, fact) { not is_due_again(before, after, original, fact) }
  }

  prove every earlier in before.setups {
    every setup in after.setups {
      if earlier.id == setup.id {
        every section: Id { not is_freed(before, earlier, after, setup, section) }
      }
    }
  } by {
    nothing_is_freed(before, earlier, after, setup)
  }
}
