// What has to be fixed for each setup to finish, and for all of them together.
import ./course { Course }
import ./essentials { essentials, usable }
import ./progress { Verdict, includes_ending }
import ./ranking { with_fixed }
import ./register { Id, Register, Setup }
import ./retests { retests }
import ./search { Choice, positions, search }
import ./trace { trace }

// With this many open barriers or fewer, the search always runs to its end.
pub const most_always_searched = 20

// Otherwise it stops after trying this many steps, for one setup or for all of them together.
const most_work_alone = 1_000_000
const most_work_together = 5_000_000

// `needed_by` has the setups that would fail without this fix.
pub data PlannedFix { key barrier: Id, needed_by: List<Id> }

// `retests` has the sections that the setup has to test again, and `verdict` is once those pass.
pub data Outcome { key setup: Id, retests: List<Id>, verdict: Verdict }

// `outcomes` has one for each of the plan's setups. Unless `is_shortest`, a shorter plan may exist.
pub data Plan { fixes: List<PlannedFix>, outcomes: List<Outcome>, is_shortest: Bool }

pub fn Plan.barriers(self) -> List<Id> { @fixes.map(fix => fix.barrier) }

// With `no_plan`, there would be one if the marks came off these barriers.
pub type Outlook = needs_no_fixes | unmapped | planned(Plan) | no_plan(marks: List<Id>)

// `outlooks` has one for each of the register's setups, in their order.
pub data Plans { outlooks: List<Outlook>, together: Plan? }

data Player { setup: Setup, course: Course, essentials: List<Id> }

pub fn plans_for(register: Register) -> Plans {
  var outlooks = List<Outlook>(), planned = List<Player>(), combined = List<Id>()
  for setup in register.setups {
    course = Course(register, setup)
    player = Player { setup, essentials: essentials(register, setup, course), course }
    outlook = outlook_for(register, player)
    if outlook is :planned(plan) {
      planned.push(player)
      combined.extend(plan.barriers())
    }

    outlooks.push(outlook)
  }

  if planned.size < 2 { return Plans { outlooks, together: none } }

  // Starting from their own plans, the one for all is never longer than those combined.
  known = trimmed(planned, Set.of(combined).keys())
  Plans { outlooks, together: plan_for(register, planned, known, most_work_together) }
}

fn outlook_for(register: Register, player: Player) -> Outlook {
  if player.course.finishes_with([]) { return :needs_no_fixes }
  unmarked = usable(register)
  if player.course.finishes_with(unmarked) {
    return :planned(plan_for(register, [player], unmarked, most_work_alone))
  }

  marks = register.barriers.filter(it => it.is_wont_fix).map(it => it.id)
  if not player.course.finishes_with(unmarked + marks) { return :unmapped }
  :no_plan(trimmed([player], marks, along_with: unmarked))
}

// `known` is some plan for these players.
fn plan_for(register: Register, players: [Player], known: [Id], most_work: Int) -> Plan {
  (proposed, is_shortest) = proposal(register, players, known, most_work)
  allowed = Set.of(usable(register))
  if not proposed.all(id => allowed.has(id)) or not all_finish(players, proposed) {
    panic("the search finds a plan")
  }

  ids = in_order_met(register, players, trimmed(players, Set.of(proposed).keys()))
  fixes =
    ids.map(barrier => PlannedFix { barrier, needed_by: failing_without(players, ids, barrier) })
  Plan { fixes, outcomes: outcomes(register, players.map(it => it.setup), ids), is_shortest }
}

fn proposal(
  register: Register,
  players: [Player],
  known: [Id],
  most_work: Int,
) -> (List<Id>, Bool) {
  needed = Set.of(players.flat_map(it => it.essentials))
  given = register.barriers.map(it => if needed.has(it.id) {
    Choice.chosen
  } else if it.is_fixed or it.is_wont_fix {
    Choice.ruled_out
  } else {
    Choice.undecided
  })

  is_small = register.barriers.count(it => not it.is_fixed) <= most_always_searched
  found = search(
    players.map(it => it.course),
    given,
    positions(players[0].course.flags(known)),
    if is_small { none } else { most_work },
  )
  (found.fixes.map(at => register.barriers[at].id), found.is_shortest)
}

fn all_finish(players: [Player], fixes: [Id]) -> Bool {
  players.all(it => it.course.finishes_with(fixes))
}

// Leaves out each of the fixes that the players can all do without.
fn trimmed(players: [Player], fixes: [Id], along_with: [Id] = []) -> List<Id> {
  var kept: List<Id> = fixes
  for fix in reverse fixes {
    others = kept.filter(it => it != fix)
    if all_finish(players, others + along_with) { kept = others }
  }

  kept
}

fn failing_without(players: [Player], fixes: [Id], fix: Id) -> List<Id> {
  others = fixes.filter(it => it != fix)
  players.filter(it => not it.course.finishes_with(others)).map(it => it.setup.id)
}

// Each fix stops some player once those before it are made. Of several that do, the one that has
// been in the way the longest comes first, and then the one that was recorded first.
fn in_order_met(register: Register, players: [Player], fixes: [Id]) -> List<Id> {
  is_planned = players[0].course.flags(fixes)
  var is_fixed = players[0].course.flags([]), met = List<Size>()
  var runs = players.map(it => it.course.play(is_fixed)), order = List<Id>()
  for _ in fixes {
    var stopping = List<Size>()
    for at, player in players {
      player.course.play_on(is_fixed, edit runs[at])
      stopping.extend(player.course.stopping(is_fixed, runs[at]).filter(it => is_planned[it]))
    }

    met = merged(met, stopping)

    // Until all the fixes are made some player fails, and a fix that's left has to be the reason.
    next = met.first() else panic("a plan with nothing to spare is met to its end")
    is_fixed[next] = true
    order.push(register.barriers[next].id)
  }

  order
}

fn merged(earlier: [Size], now: [Size]) -> List<Size> {
  still = Set.of(now)
  Set.of(earlier.filter(it => still.has(it)) + now.sorted()).keys()
}

// The fixes are enough, so all that's left to ask is whether a tested route would finish.
fn outcomes(register: Register, setups: [Setup], fixes: [Id]) -> List<Outcome> {
  before = Register { ..register, setups }
  after = with_fixed(before, fixes)
  taken = retests(before, after)
  setups.map(setup => Outcome {
    setup: setup.id,
    retests: taken.filter(it => it.setup == setup.id).map(it => it.section),
    verdict: if includes_ending(after, trace(after, setup, :tested_only)) {
      :finishable
    } else {
      :unconfirmed
    },
  })
}
