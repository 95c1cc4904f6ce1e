// What must hold of duplicating a setup. As in retest_promises.stet, these are functions that make
// the edit and return whether the rule held. Nothing calls them.
import ./changes { Change, apply }
import ./facts { Fact, is_applied, is_due_again, is_freed, is_grounded, lists_setup, says }
import ./lemmas { fewer_barriers_shut_nothing }
import ./register { Demand, Id, Register, Setup }

part proofs/copy_promises

spec fn is_about(fact: Fact, setup: Id) -> Bool {
  fact is :setup(id, _) | :limit(id, _) | :test(id, _) and id == setup
}

// Duplicating adds the setup that was asked for, and changes nothing else in the register.
pub fn copy_changes_nothing_else(
  before: Register,
  original: Id,
  id: Id,
  name: Text,
  limits: List<Demand>,
) -> ProofOnly<Bool> {
  proved require before.is_sound() and not lists_setup(before, id)
  claim result

  var after = copy before
  apply(edit after, :copy_setup(original, id, name, limits))
  proof game_is_kept(before, :copy_setup(original, id, name, limits), after)
  proof others_keep_their_tests(before, original, after)
  proof_only(
    says(after, :setup(id, name))
      and (every demand: Demand { says(after, :limit(id, demand)) == limits.has(demand) })
      and every fact: Fact {
        is_about(fact, id) or says(after, fact) == says(before, fact)
      }
  )
}

// A copy never claims a test that nobody has played with all of its limits. With the same limits as
// its original, it has every one of that setup's tests.
pub fn copy_has_just_the_tests_played(
  before: Register,
  original: Setup,
  id: Id,
  name: Text,
  limits: List<Demand>,
) -> ProofOnly<Bool> {
  proved require before.is_sound() and before.setups.has(original) and not lists_setup(before, id)
  claim result

  var after = copy before
  apply(edit after, :copy_setup(original.id, id, name, limits))
  proof game_is_kept(before, :copy_setup(original.id, id, name, limits), after)
  spec has_no_more = every demand in limits { original.limits.has(demand) }
  spec has_no_fewer = every demand in original.limits { limits.has(demand) }
  prove every setup in after.setups {
    if setup.id == id and has_no_fewer {
      every section: Id { not is_freed(before, original, after, setup, section) }
    }
  } by {
    prove every demand in limits { says(after, :limit(id, demand)) }
    nothing_is_freed(before, original, after, setup)
  }

  proof_only(
    every section: Id {
      if says(after, :test(id, section)) {
        original.tested.has(section) and has_no_more
      } else {
        not (original.tested.has(section) and has_no_more and has_no_fewer)
      }
    }
  )
}
