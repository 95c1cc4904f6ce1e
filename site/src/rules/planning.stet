// What it means for some fixes to be a plan. These definitions never run. They're what the code in
// course.stet, essentials.stet and plans.stet is proved to follow, so they have to stay apart from
// it.
import ./meaning { has_ending, is_in_the_way }
import ./register { Id, Register, Setup, Spot }

pub spec fn is_clear_after(
  register: Register,
  setup: Setup,
  fixes: [Id],
  passed: [Id],
  spot: Spot,
) -> Bool {
  every barrier in register.barriers {
    barrier.spot != spot
      or fixes.has(barrier.id)
      or not is_in_the_way(register, setup, passed, barrier)
  }
}

pub spec fn can_enter_after(
  register: Register,
  setup: Setup,
  fixes: [Id],
  passed: [Id],
  section: Id,
) -> Bool {
  register.start == section or any link in register.links {
    link.to == section
      and passed.has(link.from)
      and is_clear_after(register, setup, fixes, passed, :along(link))
  }
}

// Even with the fixes, a player who has passed these sections has no ending and can pass no more.
pub spec fn is_stuck(register: Register, setup: Setup, fixes: [Id], passed: [Id]) -> Bool {
  not has_ending(register, passed) and every section: Id {
    passed.has(section)
      or not can_enter_after(register, setup, fixes, passed, section)
      or not is_clear_after(register, setup, fixes, passed, :inside(section))
  }
}

// plan_promises.stet proves that this is just when the verdict would be "Can finish" or
// "Not confirmed".
pub spec fn lets_finish(register: Register, setup: Setup, fixes: [Id]) -> Bool {
  every passed: List<Id> { not is_stuck(register, setup, fixes, passed) }
}

pub spec fn is_usable(register: Register, id: Id) -> Bool {
  any it in register.barriers { it.id == id and not it.is_fixed and not it.is_wont_fix }
}

pub spec fn is_plan(register: Register, setup: Setup, fixes: [Id]) -> Bool {
  (every id in fixes { is_usable(register, id) }) and lets_finish(register, setup, fixes)
}

pub spec fn has_plan(register: Register, setup: Setup) -> Bool {
  any fixes: List<Id> { is_plan(register, setup, fixes) }
}

pub spec fn is_essential(register: Register, setup: Setup, barrier: Id) -> Bool {
  has_plan(register, setup) and every fixes: List<Id> {
    if is_plan(register, setup, fixes) { fixes.has(barrier) }
  }
}

pub spec fn without(fixes: [Id], fix: Id) -> [Id] { fixes.filter(it => it != fix) }

pub spec fn is_enough(register: Register, setups: [Setup], fixes: [Id]) -> Bool {
  every setup in setups { lets_finish(register, setup, fixes) }
}

// The fixes are a plan for all these setups, and have nothing to spare.
pub spec fn is_lean_plan(register: Register, setups: [Setup], fixes: [Id]) -> Bool {
  fixes.all_distinct(id => id) and is_enough(register, setups, fixes) and every id in fixes {
    is_usable(register, id) and not is_enough(register, setups, without(fixes, id))
  }
}

// Taking the marks off these barriers would give the setup a plan, and none of them is spare.
pub spec fn are_marks_to_lift(register: Register, setup: Setup, marks: [Id]) -> Bool {
  (every id in marks {
    any it in register.barriers { it.id == id and it.is_wont_fix }
  })
    and has_plan_lifting(register, setup, marks)
    and every id in marks { not has_plan_lifting(register, setup, without(marks, id)) }
}

pub spec fn has_plan_lifting(register: Register, setup: Setup, marks: [Id]) -> Bool {
  any fixes: List<Id> {
    (every id in fixes { is_usable(register, id) or marks.has(id) })
      and lets_finish(register, setup, fixes)
  }
}

// So there's a plan just if all the usable barriers are one, and a barrier is essential just if all
// the others aren't.
pub proof fn all_usable_decide(register: Register, setup: Setup, all: [Id]) {
  require all.size <= Size.max_items() and every id: Id { all.has(id) == is_usable(register, id) }

  claim has_plan(register, setup) == lets_finish(register, setup, all)
  claim every id: Id {
    is_essential(register, setup, id)
      == (lets_finish(register, setup, all)
        and all.has(id)
        and not lets_finish(register, setup, without(all, id)))
  }

  prove every id: Id {
    every fixes: List<Id> {
      if is_plan(register, setup, fixes) and not fixes.has(id) {
        lets_finish(register, setup, without(all, id))
      }
    }
  } by {
    more_fixes_finish(register, setup, fixes, without(all, id))
  }
}

// A fix never shuts a way.
pub proof fn more_fixes_finish(register: Register, setup: Setup, fewer: [Id], more: [Id]) {
  claim if lets_finish(register, setup, fewer) and (every id in fewer { more.has(id) }) {
    lets_finish(register, setup, more)
  }
}
