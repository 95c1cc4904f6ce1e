// Which fix opens the most. Each open barrier is fixed by itself in a copy of the register, and the
// game is traced again.
import ./meaning { Trust, is_exhausted, is_playable }
import ./progress { includes_ending }
import ./register { Barrier, Id, Register, Setup }
import ./trace { stops, trace }

// What one setup gets from a fix. `passable` has the sections that become passable, and
// `to_confirm` has those that stop being blocked or cut off, but still wait on a test.
pub data Gain { key setup: Id, passable: List<Id>, to_confirm: List<Id>, opens_ending: Bool }

// `gains` has only the setups that get something.
pub data Fix { barrier: Barrier, gains: List<Gain> }

pub fn Gain.unlocked(self) -> Int { @passable.size + @to_confirm.size }

// A section counts once for each setup that gains it.
pub fn Fix.unlocked(self) -> Int { @gains.sum(gain => gain.unlocked()) }

pub fn Fix.endings(self) -> Int { @gains.count(gain => gain.opens_ending) }

// The register as it would be if these barriers were fixed.
pub fn with_fixed(register: Register, ids: [Id]) -> Register {
  barriers = register.barriers.map(it => Barrier { ..it, is_fixed: it.is_fixed or ids.has(it.id) })
  Register { ..register, barriers }
}

// How far a setup gets today.
data Baseline { setup: Setup, sure: List<Id>, hoped: List<Id> }

// Ranks the open barriers by what they'd unlock for these setups. Of two that tie, the one that
// opens an ending for more of them comes first, and then the one that was recorded first.
pub fn rank(register: Register, setups: [Setup]) -> List<Fix> {
  claim is_permutation(
    result.map(fix => fix.barrier),
    register.barriers.filter(it => not it.is_fixed),
  )
  claim every at in 1..result.size { result[at - 1].unlocked() >= result[at].unlocked() }

  baselines = setups.map(setup => Baseline {
    setup,
    sure: trace(register, setup, :tested_only),
    hoped: trace(register, setup, :untested_too),
  })

  var fixes = register.barriers.filter(it => not it.is_fixed).map(barrier => Fix {
    barrier,
    gains: baselines.filter_map(baseline => gain_from(register, baseline, barrier)),
  })

  fixes.sort_by(fix => (-fix.unlocked(), -fix.endings()))
  fixes
}

fn gain_from(register: Register, today: Baseline, barrier: Barrier) -> Gain? {
  // Most barriers don't stop most setups, and there's then no need to trace anything.
  if not stops(register, today.setup, today.sure, barrier) { return none }

  fixed = with_fixed(register, [barrier.id])
  sure = trace(fixed, today.setup, :tested_only)
  hoped = trace(fixed, today.setup, :untested_too)
  gain = Gain {
    setup: today.setup.id,
    passable: sure.filter(id => not today.sure.has(id)),
    to_confirm: hoped.filter(id => not today.hoped.has(id) and not sure.has(id)),
    opens_ending: includes_ending(register, hoped) and not includes_ending(register, today.hoped),
  }

  if gain.unlocked() > 0 { gain } else { none }
}

// A fix never takes a section away from anyone, so the ranking need only count what's gained.
pub proof fn a_fix_loses_nothing(
  register: Register,
  ids: [Id],
  setup: Setup,
  trust: Trust,
  before: [Id],
  after: [Id],
) {
  require is_playable(register, setup, trust, before)

  claim if with_fixed(register, ids) returns fixed {
    not is_exhausted(fixed, setup, trust, after)
      or (every at in 0..before.size { after.has(before[at]) })
  }
}
