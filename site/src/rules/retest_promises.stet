// What must hold of retests, each worded as the harm that it rules out. A claim can't make an edit,
// so these are functions that make one and return whether the rule held. Nothing calls them.
import ./changes { Change, apply }
import ./facts {
  Fact, has_setting_in_reach, has_tests_of, is_applied, is_due_again, is_freed, is_grounded,
  is_meant, says,
}
import ./fixing { with_fixed }
import ./lemmas { fewer_barriers_shut_nothing, trace_is_what_can_be_played }
import ./meaning { can_be_played, has_route, is_in_the_way, is_path, is_worked_around }
import ./progress { assess }
import ./register { Barrier, Id, Register, Setup }
import ./retests { Retest }

part proofs/retest_promises

// If a barrier stopped the setup and no longer does, for whatever reason, its section is neither
// passable nor tested. The one exception is a barrier whose demand has only been corrected.
spec fn awaits_retests(before: Register, earlier: Setup, after: Register, setup: Setup) -> Bool {
  if assess(before, earlier) returns was and assess(after, setup) returns now {
    every stopper in before.barriers {
      every barrier in after.barriers {
        is_corrected = barrier.demand != stopper.demand
          and not barrier.is_fixed
          and not is_worked_around(after, now.hoped, barrier.id)
        if barrier.id == stopper.id
            and is_in_the_way(before, earlier, was.hoped, stopper)
            and not is_in_the_way(after, setup, now.hoped, barrier)
            and not is_corrected {
          not now.sure.has(barrier.spot.section()) and not setup.tested.has(barrier.spot.section())
        }
      }
    }
  }
}

// That's so after any edit, and for a copy of the setup too. By the claims of `apply`, the section
// then stays untested until someone marks it.
pub fn freed_section_is_not_passable(before: Register, change: Change) -> ProofOnly<Bool> {
  proved require before.is_sound()
  claim result

  var after = copy before
  apply(edit after, change)
  prove every earlier in before.setups {
    every setup in after.setups {
      if has_tests_of(before, change.original(), setup.id, earlier) {
        awaits_retests(before, earlier, after, setup)
      }
    }
  } by {
    prove every section in setup.tested {
      says(after, :test(setup.id, section))
        and not is_due_again(before, after, change.original(), :test(setup.id, section))
    }

    stopper_is_freed(before, earlier, after, setup)
  }

  proof_only(
    every earlier in before.setups {
      every setup in after.setups {
        if has_tests_of(before, change.original(), setup.id, earlier) {
          awaits_retests(before, earlier, after, setup)
        }
      }
    }
  )
}

// Marking a fix, and then redoing the tests that it took, gives just the register of its preview.
pub fn retested_fix_is_its_preview(before: Register, barrier: Id) -> ProofOnly<Bool> {
  proved require before.is_sound()
  claim result

  preview = with_fixed(before, [barrier])
  var after = copy before
  taken = apply(edit after, :set_fixed(barrier, true))
  proof drops_only_tests(before, :set_fixed(barrier, true), after)
  for at, retest in taken {
    invariant after.is_sound()
    invariant every fact: Fact {
      says(preview, fact)
        == (says(after, fact)
          or fact is :test(setup, section) and taken[at..].has(Retest { setup, section }))
    }

    prove says(preview, :test(retest.setup, retest.section))
    prove every it in preview.sections { says(preview, :section(it)) and says(after, :section(it)) }
    prove every it in preview.setups {
      says(preview, :setup(it.id, it.name)) and says(after, :setup(it.id, it.name))
    }

    spec earlier = after
    apply(edit after, :set_tested(retest.setup, retest.section, true))
    proof a_test_is_added(earlier, retest, after)
  }

  proof_only(every fact: Fact { says(after, fact) == says(preview, fact) })
}

spec fn is_no_worse(before: Register, earlier: Setup, after: Register, setup: Setup) -> Bool {
  if assess(before, earlier) returns was and assess(after, setup) returns now {
    was.verdict is :impossible or now.verdict is not :impossible
  }
}

// No fix turns a verdict into "Can't finish".
pub fn fix_never_ends_the_game(before: Register, barrier: Id) -> ProofOnly<Bool> {
  proved require before.is_sound()
  claim result

  var after = copy before
  apply(edit after, :set_fixed(barrier, true))
  proof drops_only_tests(before, :set_fixed(barrier, true), after)
  prove every it in after.barriers { says(after, :barrier(it)) }
  prove every earlier in before.setups {
    every setup in after.setups {
      if earlier.id == setup.id { is_no_worse(before, earlier, after, setup) }
    }
  } by {
    verdict_is_no_worse(before, earlier, after, setup)
  }

  proof_only(
    every earlier in before.setups {
      every setup in after.setups {
        if earlier.id == setup.id { is_no_worse(before, earlier, after, setup) }
      }
    }
  )
}
