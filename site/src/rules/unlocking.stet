// What it means for a fix to unlock a section. These definitions never run. They're what the code
// in ranking.stet and fixing.stet is proved to follow, so they have to stay apart from it.
import ./meaning { can_be_played }
import ./ranking { Fix, Gain }
import ./register { Barrier, Id, Register, Setup }

// `fixed` differs from `register` only in that these barriers are fixed, which clears any mark.
pub spec fn is_with_fixed(register: Register, ids: [Id], fixed: Register) -> Bool {
  identical(fixed, Register { ..register, barriers: fixed.barriers })
    and fixed.barriers.size == register.barriers.size
    and every at, barrier in register.barriers {
      fixed.barriers[at]
        == if ids.has(barrier.id) {
          Barrier { ..barrier, is_fixed: true, is_wont_fix: false }
        } else {
          barrier
        }
    }
}

spec fn becomes_passable(register: Register, fixed: Register, setup: Setup, section: Id) -> Bool {
  can_be_played(fixed, setup, :tested_only, section)
    and not can_be_played(register, setup, :tested_only, section)
}

// The section stops being blocked or cut off.
spec fn becomes_open(register: Register, fixed: Register, setup: Setup, section: Id) -> Bool {
  can_be_played(fixed, setup, :untested_too, section)
    and not can_be_played(register, setup, :untested_too, section)
}

pub spec fn is_unlocked(register: Register, fixed: Register, setup: Setup, section: Id) -> Bool {
  becomes_passable(register, fixed, setup, section) or becomes_open(register, fixed, setup, section)
}

spec fn has_open_ending(register: Register, setup: Setup) -> Bool {
  any section in register.sections {
    section.kind is :ending and can_be_played(register, setup, :untested_too, section.id)
  }
}

pub spec fn opens_ending(register: Register, fixed: Register, setup: Setup) -> Bool {
  has_open_ending(fixed, setup) and not has_open_ending(register, setup)
}

// `gain` is just what the setup gets when `register` turns into `fixed`.
pub spec fn is_gain(register: Register, fixed: Register, setup: Setup, gain: Gain) -> Bool {
  gain.setup == setup.id
    and (every id: Id {
      gain.passable.has(id) == becomes_passable(register, fixed, setup, id)
    })
    and (every id: Id {
      gain.to_confirm.has(id)
        == (becomes_open(register, fixed, setup, id)
          and not becomes_passable(register, fixed, setup, id))
    })
    and gain.opens_ending == opens_ending(register, fixed, setup)
}

pub spec fn unlocked_count(register: Register, fixed: Register, setup: Setup) -> Int {
  register.sections.count(section => is_unlocked(register, fixed, setup, section.id))
}

// The fix's score and its gains are just what these setups get from it.
pub spec fn is_scored(register: Register, fixed: Register, setups: [Setup], fix: Fix) -> Bool {
  fix.gains.sum(gain => gain.passable.size + gain.to_confirm.size)
      == setups.sum(setup => unlocked_count(register, fixed, setup))
    and fix.endings() == setups.count(setup => opens_ending(register, fixed, setup))
    and fix.gains.map(gain => gain.setup)
      == setups.filter(setup => unlocked_count(register, fixed, setup) > 0).map(setup => setup.id)
    and every gain in fix.gains {
      any setup in setups { is_gain(register, fixed, setup, gain) }
    }
}
