// What has to be fixed for each setup to finish, and for all of them together.
import ./course { Course }
import ./essentials { essentials, usable }
import ./fixing { with_fixed }
import ./meaning { has_route }
import ./planning {
  all_usable_decide, are_marks_to_lift, has_plan, has_plan_lifting, is_enough, is_lean_plan,
  is_usable, lets_finish, without,
}
import ./progress { Verdict, connected, includes_ending }
import ./register { Id, Register, Setup }
import ./retests { retests }
import ./search { Choice, positions, search }
import ./trace { trace }

part proofs/plans

// With this many open barriers or fewer, the search always runs to its end.
pub const most_always_searched = 20

// Otherwise it stops after trying this many steps, for one setup or for all of them together.
const most_work_alone = 1_000_000
const most_work_together = 5_000_000

// `needed_by` has the setups that would fail without this fix.
pub data PlannedFix { key barrier: Id, needed_by: List<Id> }

// `retests` has the sections that the setup has to test again, and `verdict` is once those pass.
pub data Outcome { key setup: Id, retests: List<Id>, verdict: Verdict }

// `outcomes` has one for each of the plan's setups. Unless `is_shortest`, a shorter plan may exist.
pub data Plan { fixes: List<PlannedFix>, outcomes: List<Outcome>, is_shortest: Bool }

pub fn Plan.barriers(self) -> List<Id> { @fixes.map(fix => fix.barrier) }

// With `no_plan`, there would be one if the marks came off these barriers.
pub type Outlook = needs_no_fixes | unmapped | planned(Plan) | no_plan(marks: List<Id>)

// `outlooks` has one for each of the register's setups, in their order.
pub data Plans { outlooks: List<Outlook>, together: Plan? }

data Player { setup: Setup, course: Course, essentials: List<Id> }

// The plan is enough for these setups, has nothing to spare, and says truly who needs each fix.
pub spec fn is_plan_for(register: Register, setups: [Setup], plan: Plan) -> Bool {
  fixes = plan.fixes.map(it => it.barrier)
  is_lean_plan(register, setups, fixes) and every fix in plan.fixes {
    every id: Id {
      fix.needed_by.has(id) == any setup in setups {
        setup.id == id and not lets_finish(register, setup, without(fixes, fix.barrier))
      }
    }
  }
}

pub spec fn needs_its_plan(register: Register, setup: Setup) -> Bool {
  has_route(register) and has_plan(register, setup) and not lets_finish(register, setup, [])
}

pub spec fn is_outlook_for(register: Register, setup: Setup, outlook: Outlook) -> Bool {
  (outlook is :unmapped) == not has_route(register) and match outlook {
    :needs_no_fixes => lets_finish(register, setup, [])
    :unmapped => true
    :planned(plan) => needs_its_plan(register, setup) and is_plan_for(register, [setup], plan)
    :no_plan(marks) => not has_plan(register, setup) and are_marks_to_lift(register, setup, marks)
  }
}

pub fn plans_for(register: Register) -> Plans {
  claim result.outlooks.size == register.setups.size
  claim if register.is_sound() {
    every at, setup in register.setups { is_outlook_for(register, setup, result.outlooks[at]) }
  }

  claim if register.is_sound() {
    setups = register.setups.filter(it => needs_its_plan(register, it))
    match result.together {
      some(plan) => setups.size >= 2 and is_plan_for(register, setups, plan)
      none => setups.size < 2
    }
  }

  if not includes_ending(register, connected(register)) {
    return Plans { outlooks: register.setups.map(_ => Outlook.unmapped), together: none }
  }

  var outlooks = List<Outlook>(), planned = List<Player>(), combined = List<Id>()
  for at, setup in register.setups {
    invariant outlooks.size == at
    invariant if register.is_sound() { are_players(register, planned) }

    invariant if register.is_sound() {
      planned.map(it => it.setup)
        == register.setups[..at].filter(it => needs_its_plan(register, it))
    }

    course = Course(register, setup)
    player = Player { setup, essentials: essentials(register, setup, course), course }
    outlook = outlook_for(register, player)
    if outlook is :planned(plan) {
      planned.push(player)
      combined.extend(plan.barriers())
    }

    outlooks.push(outlook)
  }

  if planned.size < 2 { return Plans { outlooks, together: none } }

  // Starting from their own plans, the one for all is never longer than those combined.
  known = trimmed(register, planned, Set.of(combined).keys())
  Plans { outlooks, together: plan_for(register, planned, known, most_work_together) }
}

fn outlook_for(register: Register, player: Player) -> Outlook {
  proved require has_route(register)
  claim if player.course.is_of(register, player.setup) {
    is_outlook_for(register, player.setup, result)
      and (result is :planned(_)) == needs_its_plan(register, player.setup)
  }

  if player.course.finishes_with([]) { return :needs_no_fixes }
  unmarked = usable(register)
  proof all_usable_decide(register, player.setup, unmarked)
  if player.course.finishes_with(unmarked) {
    return :planned(plan_for(register, [player], unmarked, most_work_alone))
  }

  marks = register.barriers.filter(it => it.is_wont_fix).map(it => it.id)
  proof fixing_all_opens_a_route(register, player.setup, unmarked + marks)
  lifted = trimmed(register, [player], marks, along_with: unmarked)
  proof if player.course.is_of(register, player.setup) {
    trimmed_marks_are_to_lift(register, player.setup, unmarked, lifted)
  }

  :no_plan(lifted)
}

// `known` is some plan for these players.
fn plan_for(register: Register, players: [Player], known: [Id], most_work: Int) -> Plan {
  claim if are_players(register, players) {
    is_plan_for(register, players.map(it => it.setup), result)
  }

  (proposed, is_shortest) = proposal(register, players, known, most_work)
  ids = checked(register, players, Set.of(proposed).keys())
  Plan {
    fixes: with_needs(register, players, ids),
    outcomes: outcomes(register, players.map(it => it.setup), ids),
    is_shortest,
  }
}

// Checks what the search proposed, leaves out anything that's spare, and puts the rest in order.
fn checked(register: Register, players: [Player], proposed: [Id]) -> List<Id> {
  proved require proposed.all_distinct(id => id)
  claim if are_players(register, players) {
    is_lean_plan(register, players.map(it => it.setup), result)
  }

  allowed = Set.of(usable(register))
  if not proposed.all(id => allowed.has(id)) or not all_finish(register, players, proposed) {
    panic("the search finds a plan")
  }

  lean = trimmed(register, players, proposed)
  turns = turns_met(register, players, lean)
  spec unordered = lean
  ordered = lean.sorted_by(id => turns[id])
  proof if are_players(register, players) {
    trimmed_plan_is_lean(register, players.map(it => it.setup), unordered, ordered)
  }

  ordered
}

fn proposal(
  register: Register,
  players: [Player],
  known: [Id],
  most_work: Int,
) -> (List<Id>, Bool) {
  needed = Set.of(players.flat_map(it => it.essentials))
  given = register.barriers.map(it => if needed.has(it.id) {
    Choice.chosen
  } else if it.is_fixed or it.is_wont_fix {
    Choice.ruled_out
  } else {
    Choice.undecided
  })

  is_small = register.barriers.count(it => not it.is_fixed) <= most_always_searched
  found = search(
    players.map(it => it.course),
    given,
    positions(players[0].course.flags(known)),
    if is_small { none } else { most_work },
  )
  (found.fixes.map(at => register.barriers[at].id), found.is_shortest)
}

fn all_finish(register: Register, players: [Player], fixes: [Id]) -> Bool {
  claim if are_players(register, players) {
    result == is_enough(register, players.map(it => it.setup), fixes)
  }

  players.all(it => it.course.finishes_with(fixes))
}

// Leaves out each of the fixes that the players can all do without.
fn trimmed(register: Register, players: [Player], fixes: [Id], along_with: [Id] = []) -> List<Id> {
  spec setups = players.map(it => it.setup)
  spec is_given = are_players(register, players) and is_enough(register, setups, along_with + fixes)
  claim result.size <= fixes.size and every id in result { fixes.has(id) }
  claim if fixes.all_distinct(id => id) { result.all_distinct(id => id) }
  claim if is_given { is_enough(register, setups, along_with + result) }
  claim if is_given {
    every id in result { is_needed(register, setups, along_with, result, id) }
  }

  var kept: List<Id> = fixes
  for at, fix in fixes {
    // What's kept is always enough, and leaving out more never makes a needed fix spare.
    invariant if is_given { is_enough(register, setups, along_with + kept) }
    invariant if is_given {
      every id in fixes[..at] {
        if kept.has(id) { is_needed(register, setups, along_with, kept, id) }
      }
    }

    others = kept.filter(it => it != fix)
    if all_finish(register, players, along_with + others) {
      kept = others
    } else {
      proof if is_given {
        too_few_shows_need(register, setups, along_with, kept, fix, along_with + others)
      }
    }
  }

  kept
}

fn with_needs(register: Register, players: [Player], fixes: [Id]) -> List<PlannedFix> {
  claim result.map(it => it.barrier) == fixes
  claim if are_players(register, players) {
    every fix in result {
      every id: Id {
        fix.needed_by.has(id) == any it in players {
          it.setup.id == id and not lets_finish(register, it.setup, without(fixes, fix.barrier))
        }
      }
    }
  }

  needs = players.map(it => (it.setup.id, it.course.needed_of(fixes)))
  fixes.map(barrier => PlannedFix {
    barrier,
    needed_by: needs.filter(it => it.1.has(barrier)).map(it => it.0),
  })
}

// Numbers the fixes so that each stops some player once those before it are made. Of several that
// do, the one that has been in the way the longest comes first, and then the one that was recorded
// first.
fn turns_met(register: Register, players: [Player], fixes: [Id]) -> Map<Id, Int> {
  is_planned = players[0].course.flags(fixes)
  var is_fixed = players[0].course.flags([]), met = List<Size>()
  var runs = players.map(it => it.course.play(is_fixed)), turns = Map<Id, Int>()
  for turn in 0..fixes.size {
    var stopping = List<Size>()
    for at, player in players {
      player.course.play_on(is_fixed, edit runs[at])
      stopping.extend(player.course.stopping(is_fixed, runs[at]).filter(it => is_planned[it]))
    }

    met = merged(met, stopping)

    // Until all the fixes are made some player fails, and a fix that's left has to be the reason.
    next = met.first() else panic("a plan with nothing to spare is met to its end")
    is_fixed[next] = true
    turns[register.barriers[next].id] = turn
  }

  turns
}

fn merged(earlier: [Size], now: [Size]) -> List<Size> {
  still = Set.of(now)
  Set.of(earlier.filter(it => still.has(it)) + now.sorted()).keys()
}

// The fixes are enough, so all that's left to ask is whether a tested route would finish.
fn outcomes(register: Register, setups: [Setup], fixes: [Id]) -> List<Outcome> {
  before = Register { ..register, setups }
  after = with_fixed(before, fixes)
  taken = retests(before, after)
  setups.map(setup => Outcome {
    setup: setup.id,
    retests: taken.filter(it => it.setup == setup.id).map(it => it.section),
    verdict: if includes_ending(after, trace(after, setup, :tested_only)) {
      :finishable
    } else {
      :unconfirmed
    },
  })
}
