// Which fix opens the most. Each open barrier is fixed by itself in a copy of the register, and the
// game is traced again.
import ./fixing { with_fixed }
import ./lemmas { trace_has_every_play, trace_is_what_can_be_played }
import ./meaning {
  Trust, can_be_played, is_clear, is_exhausted, is_full_trace, is_in_the_way, is_playable,
}
import ./progress { includes_ending }
import ./register { Barrier, Id, Register, Setup, Spot }
import ./trace { stops, trace }
import ./unlocking { is_gain, is_scored, is_unlocked, is_with_fixed, opens_ending, unlocked_count }

part proofs/ranking

// What one setup gets from a fix. `passable` has the sections that become passable, and
// `to_confirm` has those that stop being blocked or cut off, but still wait on a test.
pub data Gain { key setup: Id, passable: List<Id>, to_confirm: List<Id>, opens_ending: Bool }

// `gains` has only the setups that get something.
pub data Fix { barrier: Barrier, gains: List<Gain> }

pub fn Gain.unlocked(self) -> Int { @passable.size + @to_confirm.size }

// The fix takes the setup from "Can't finish" to "Can finish", once its own retests have passed.
pub fn Gain.confirms_ending(self, register: Register) -> Bool {
  @opens_ending and includes_ending(register, @passable)
}

// A section counts once for each setup that gains it.
pub fn Fix.unlocked(self) -> Int {
  claim result == @gains.sum(gain => gain.passable.size + gain.to_confirm.size)

  @gains.sum(gain => gain.unlocked())
}

pub fn Fix.endings(self) -> Int { @gains.count(gain => gain.opens_ending) }

// How far a setup gets today.
data Baseline { setup: Setup, sure: List<Id>, hoped: List<Id> }

spec fn is_baseline(register: Register, today: Baseline) -> Bool {
  is_full_trace(register, today.setup, :tested_only, today.sure)
    and is_full_trace(register, today.setup, :untested_too, today.hoped)
}

// Ranks the open barriers by what they'd unlock for these setups. Of two that tie, the one that
// opens an ending for more of them comes first, and then the one that was recorded first.
pub fn rank(register: Register, setups: [Setup]) -> List<Fix> {
  claim is_permutation(
    result.map(fix => fix.barrier),
    register.barriers.filter(it => not it.is_fixed),
  )
  claim every at in 1..result.size { result[at - 1].unlocked() >= result[at].unlocked() }
  claim every at in 1..result.size {
    result[at - 1].unlocked() > result[at].unlocked()
      or result[at - 1].endings() >= result[at].endings()
  }

  claim if register.is_sound() {
    every fix in result {
      if with_fixed(register, [fix.barrier.id]) returns fixed {
        is_scored(register, fixed, setups, fix)
      }
    }
  }

  baselines = setups.map(setup => Baseline {
    setup,
    sure: trace(register, setup, :tested_only),
    hoped: trace(register, setup, :untested_too),
  })

  prove baselines.map(it => it.setup) == setups
  var fixes =
    register.barriers.filter(it => not it.is_fixed).map(it => fix_for(register, baselines, it))
  fixes.sort_by(fix => (-fix.unlocked(), -fix.endings()))
  prove every at in 1..fixes.size {
    fixes[at - 1].unlocked() != fixes[at].unlocked()
      or fixes[at - 1].endings() >= fixes[at].endings()
  }

  fixes
}

fn fix_for(register: Register, baselines: [Baseline], barrier: Barrier) -> Fix {
  proved require register.barriers.has(barrier)
    and every today in baselines { is_baseline(register, today) }
  claim result.barrier == barrier
  claim if register.is_sound() and with_fixed(register, [barrier.id]) returns fixed {
    is_scored(register, fixed, baselines.map(it => it.setup), result)
  }

  var fix = Fix { barrier, gains: [] }
  for at, today in baselines {
    invariant fix.barrier == barrier
    invariant if register.is_sound() and with_fixed(register, [barrier.id]) returns fixed {
      is_scored(register, fixed, baselines[..at].map(it => it.setup), fix)
    }

    if gain_from(register, today, barrier) is some(gain) { fix.gains.push(gain) }
  }

  fix
}

fn gain_from(register: Register, today: Baseline, barrier: Barrier) -> Gain? {
  proved require is_baseline(register, today) and register.barriers.has(barrier)
  claim if register.is_sound() and with_fixed(register, [barrier.id]) returns after {
    match result {
      some(gain) => is_gain(register, after, today.setup, gain)
        and unlocked_count(register, after, today.setup) > 0
        and gain.passable.size + gain.to_confirm.size
          == unlocked_count(register, after, today.setup)
      none => unlocked_count(register, after, today.setup) == 0
        and not opens_ending(register, after, today.setup)
    }
  }

  proof trace_is_what_can_be_played(register, today.setup, :tested_only, today.sure)
  proof trace_is_what_can_be_played(register, today.setup, :untested_too, today.hoped)

  // Most barriers don't stop most setups, and there's then no need to trace anything.
  if not stops(register, today.setup, today.sure, barrier) {
    proof if register.is_sound() and with_fixed(register, [barrier.id]) returns after {
      trace_has_every_play(
        register, today.setup, :tested_only, today.sure, :untested_too, today.hoped,
      )
      needless_fix_opens_nothing(register, barrier, after, today.setup, :tested_only, today.sure)
      needless_fix_opens_nothing(register, barrier, after, today.setup, :untested_too, today.hoped)
    }

    return none
  }

  fixed = with_fixed(register, [barrier.id])
  sure = trace(fixed, today.setup, :tested_only)
  hoped = trace(fixed, today.setup, :untested_too)
  proof trace_is_what_can_be_played(fixed, today.setup, :tested_only, sure)
  proof trace_is_what_can_be_played(fixed, today.setup, :untested_too, hoped)
  proof trace_has_every_play(
    register, today.setup, :tested_only, today.sure, :untested_too, today.hoped,
  )
  gain = Gain {
    setup: today.setup.id,
    passable: sure.filter(id => not today.sure.has(id)),
    to_confirm: hoped.filter(id => not today.hoped.has(id) and not sure.has(id)),
    opens_ending: includes_ending(register, hoped) and not includes_ending(register, today.hoped),
  }

  prove is_gain(register, fixed, today.setup, gain)
  proof if register.is_sound() { gain_is_counted(register, barrier, fixed, today.setup, gain) }
  if gain.unlocked() > 0 { gain } else { none }
}

// A fix never takes a section away from anyone, so the ranking need only count what's gained.
pub proof fn a_fix_loses_nothing(
  register: Register,
  ids: [Id],
  setup: Setup,
  trust: Trust,
  before: [Id],
  after: [Id],
) {
  require is_playable(register, setup, trust, before)

  claim if with_fixed(register, ids) returns fixed {
    not is_exhausted(fixed, setup, trust, after)
      or (every at in 0..before.size { after.has(before[at]) })
  } by {
    if with_fixed(register, ids) returns fixed and is_exhausted(fixed, setup, trust, after) {
      // Whatever was clear is still clear.
      prove every passed: List<Id> {
        every spot: Spot {
          if is_clear(register, setup, passed, spot) { is_clear(fixed, setup, passed, spot) }
        }
      }

      // So the same play is still possible.
      prove is_playable(fixed, setup, trust, before)
      trace_has_every_play(fixed, setup, trust, before, trust, after)
    }
  }
}
