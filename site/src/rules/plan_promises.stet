// What must hold of plans, in terms of the verdicts that Trace gives. plans.stet proves its claims
// of `lets_finish`, and these say what that comes to.
import ./fixing { with_fixed }
import ./lemmas { trace_has_every_play }
import ./meaning { has_ending, has_route, is_exhausted }
import ./planning { is_lean_plan, is_stuck, is_usable, lets_finish, without }
import ./plans { Outlook, is_outlook_for }
import ./progress { assess }
import ./register { Id, Register, Setup }
import ./unlocking { is_with_fixed }

part proofs/plan_promises

// With these fixes made, and their retests passed, the verdict is "Can finish" or "Not confirmed".
spec fn is_open_with(register: Register, setup: Setup, fixes: [Id]) -> Bool {
  if with_fixed(register, fixes) returns fixed and assess(fixed, setup) returns progress {
    progress.verdict is :finishable | :unconfirmed
  }
}

// With them, it's "Can't finish".
spec fn is_shut_with(register: Register, setup: Setup, fixes: [Id]) -> Bool {
  if with_fixed(register, fixes) returns fixed and assess(fixed, setup) returns progress {
    progress.verdict is :impossible
  }
}

// A plan is enough, has nothing to spare, and includes no fixed or marked barrier.
pub proof fn plan_is_just_enough(register: Register, setups: [Setup], fixes: [Id]) {
  require register.is_sound()
    and has_route(register)
    and is_lean_plan(register, setups, fixes)
    and fixes.size <= Size.max_items()

  claim every setup in setups { is_open_with(register, setup, fixes) }

  claim every id in fixes {
    any setup in setups { is_shut_with(register, setup, without(fixes, id)) }
  }

  claim every it in register.barriers {
    if fixes.has(it.id) { not it.is_fixed and not it.is_wont_fix }
  }

  prove every id in fixes {
    every setup in setups {
      lets_finish(register, setup, without(fixes, id))
        or is_shut_with(register, setup, without(fixes, id))
    }
  } by {
    verdict_follows(register, setup, without(fixes, id))
  }
}

// If a setup is said to have no plan, then no set of open, unmarked barriers ends its "Can't
// finish".
pub proof fn no_plan_means_none_exists(
  register: Register,
  setup: Setup,
  outlook: Outlook,
  fixes: [Id],
) {
  require register.is_sound()
    and is_outlook_for(register, setup, outlook)
    and outlook is :no_plan(_)
  require fixes.size <= Size.max_items() and every id in fixes { is_usable(register, id) }

  claim is_shut_with(register, setup, fixes)

  verdict_follows(register, setup, fixes)
}
