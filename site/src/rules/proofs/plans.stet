part of plans

spec fn are_players(register: Register, players: [Player]) -> Bool {
  every it in players { it.course.is_of(register, it.setup) }
}

// Nothing that's drawn from `given` and the rest of `kept` is enough.
spec fn is_needed(register: Register, setups: [Setup], given: [Id], kept: [Id], fix: Id) -> Bool {
  every fewer: List<Id> {
    if every id in fewer { given.has(id) or kept.has(id) and id != fix } {
      not is_enough(register, setups, fewer)
    }
  }
}

proof fn more_is_enough(register: Register, setups: [Setup], fewer: [Id], more: [Id]) {
  require is_enough(register, setups, fewer) and every id in fewer { more.has(id) }

  claim every setup in setups { lets_finish(register, setup, more) }
}

proof fn too_few_shows_need(
  register: Register,
  setups: [Setup],
  given: [Id],
  kept: [Id],
  fix: Id,
  tried: [Id],
) {
  require not is_enough(register, setups, tried)
  require every id: Id {
    if given.has(id) or kept.has(id) and id != fix { tried.has(id) }
  }

  claim is_needed(register, setups, given, kept, fix)

  prove every fewer: List<Id> {
    if is_enough(register, setups, fewer) and (every id in fewer { tried.has(id) }) {
      is_enough(register, setups, tried)
    }
  }
}

proof fn trimmed_plan_is_lean(register: Register, setups: [Setup], lean: [Id], ordered: [Id]) {
  require is_permutation(ordered, lean)
    and lean.all_distinct(id => id)
    and ordered.size <= Size.max_items()
  require is_enough(register, setups, lean)
  require every id in lean {
    is_usable(register, id) and is_needed(register, setups, [], lean, id)
  }

  claim is_lean_plan(register, setups, ordered)

  more_is_enough(register, setups, lean, ordered)
  prove every id in ordered { not is_enough(register, setups, without(ordered, id)) }
}

proof fn trimmed_marks_are_to_lift(register: Register, setup: Setup, unmarked: [Id], marks: [Id]) {
  require every id: Id { unmarked.has(id) == is_usable(register, id) }
  require unmarked.size + marks.size <= Size.max_items()
  require lets_finish(register, setup, unmarked + marks)
  require every id in marks {
    is_needed(register, [setup], unmarked, marks, id)
      and any it in register.barriers { it.id == id and it.is_wont_fix }
  }

  claim are_marks_to_lift(register, setup, marks)

  prove has_plan_lifting(register, setup, marks)
}

proof fn fixing_all_opens_a_route(register: Register, setup: Setup, open: [Id]) {
  require has_route(register) and every it in register.barriers { it.is_fixed or open.has(it.id) }

  claim lets_finish(register, setup, open)
}
