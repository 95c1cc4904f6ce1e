import ./changes
import ./findings { findings_for }
import ./fixtures { add_barrier, along, game }
import ./model { after_fixing, all_plans, verdict }
import ./planning_games {
  blocked_games, drawn_game, ferry_game, marked, minigame_game, names_of, pause_game, tower_game,
}
import ./progress { assess }
import ./register { Barrier }

fn own_plan(register: Register, setup: Size = 0) -> Plan {
  :planned(plan) = plans_for(register).outlooks[setup] else panic("it has no plan")
  plan
}

fn fix_names(register: Register, setup: Size = 0) -> List<Text> {
  names_of(register, own_plan(register, setup: setup).barriers())
}

test "a plan leaves out a barrier on a side path, however well that scores" {
  expect fix_names(minigame_game()) == ["Roar", "Chant"]
  expect own_plan(minigame_game()).outcomes
    == [Outcome { setup: 1, retests: [3], verdict: :finishable }]
  expect plans_for(minigame_game()).together is none
}

test "one fix to a menu stands in for many, unless it won't be made or comes too late" {
  expect fix_names(tower_game()) == ["Beep", "Horn"]
  expect fix_names(marked(tower_game(), ["Beep"])) == ["Echo", "Drip", "Bell", "Horn"]
  expect fix_names(pause_game()) == ["Echo", "Drip"]
}

test "a setup with no plan is given just the marks that are in its way" {
  register = marked(tower_game(), ["Beep", "Horn"])
  :no_plan(marks) = plans_for(register).outlooks[0] else panic("it has a plan")
  expect names_of(register, marks) == ["Horn"]
}

test "the plan for all can be a route that neither would take alone" {
  register = ferry_game()
  expect fix_names(register) == ["Bridge sound 1", "Bridge sound 2"]
  expect fix_names(register, setup: 1) == ["Tunnel grip 1", "Tunnel grip 2"]
  together = plans_for(register).together else panic("there's no plan for all")
  expect names_of(register, together.barriers()) == ["Oar 1", "Oar 2", "Oar 3"]
  expect together.fixes.all(fix => fix.needed_by == [1, 2])
}

test "a fix that's only a barred way back for one setup still calls for its retest" {
  // The one-handed setup has to come to S2 from S3. For the other, that's a way back.
  var register = game([(1, 2), (1, 3), (2, 3), (3, 2), (2, 4), (4, 5)], 5)
  add_barrier(edit register, 10, along(3, 2))
  add_barrier(edit register, 11, :inside(4))
  add_barrier(edit register, 12, along(1, 2), demand: :two_hands)
  register.setups.push(Setup { ..register.setups[0], id: 2, limits: [:hearing, :two_hands] })
  together = plans_for(marked(register, ["B12"])).together else panic("there's no plan for all")
  expect together.fixes
    == [PlannedFix { barrier: 10, needed_by: [2] }, PlannedFix { barrier: 11, needed_by: [1, 2] }]
  expect together.outcomes.map(it => it.retests) == [[3, 4], [3, 4]]
}

test "a game with no start, no ending or no setups has no plans" {
  expect plans_for(Register { ..tower_game(), start: none }).outlooks == [:unmapped]
  expect plans_for(game([(1, 2)], 9)).outlooks == [:unmapped]
  expect plans_for(Register("Empty")) == Plans { outlooks: [], together: none }
}

test "a plan of essential fixes is known to be shortest, however little work is allowed" {
  var register = game(List.filled_by(30, at => (at + 1, at + 2)), 31)
  for id in 1..=30 { add_barrier(edit register, id, :inside(id)) }
  setup = register.setups[0]
  course = Course(register, setup)
  player = Player { setup, course, essentials: essentials(register, setup, course) }
  plan = plan_for(register, [player], usable(register), 0)
  expect plan.fixes.size == 30 and plan.is_shortest
}

fn hurried_plan(register: Register) -> Plan {
  players =
    register.setups.map(setup => Player { setup, course: Course(register, setup), essentials: [] })
  plan_for(register, players, usable(register), 0)
}

test "the limit on work applies from 21 open barriers on" {
  var register = drawn_game(0, 10, 3)
  expect register.barriers.size == 20 and hurried_plan(register).is_shortest
  register.barriers.push(Barrier {
    id: 99,
    name: "Idle",
    spot: :inside(1),
    demand: :flashing,
    is_fixed: true,
  })

  expect hurried_plan(register).is_shortest
  register.barriers[20].is_fixed = false
  expect not hurried_plan(register).is_shortest
}

fn fails_with(register: Register, setup: Setup, fixes: [Id]) -> Bool {
  verdict(after_fixing(register, fixes), setup) == "Can't finish"
}

// All that the ticket asks of a plan, but that it's the shortest.
fn expect_sound(register: Register, setups: [Setup], plan: Plan) {
  ids = plan.barriers()
  expect setups.all(setup => not fails_with(register, setup, ids))
  var made = copy register, taken = List<(Id, Id)>()
  for fix in plan.fixes {
    barrier = register.barrier(fix.barrier) else panic("no such barrier")
    expect not barrier.is_fixed and not barrier.is_wont_fix
    others = ids.filter(it => it != fix.barrier)
    expect fix.needed_by == setups.filter(it => fails_with(register, it, others)).map(it => it.id)
    expect not fix.needed_by.is_empty()
    expect setups.any(it => findings_for(made, it, assess(made, it)).stopping.has(barrier))
    taken.extend(
      changes.apply(edit made, :set_fixed(fix.barrier, true)).map(it => (it.setup, it.section))
    )
  }

  // Marking the fixes one by one takes just the tests that the plan lists.
  expect plan.outcomes.map(it => it.setup) == setups.map(it => it.id)
  for at, outcome in plan.outcomes {
    expect outcome.retests.sorted()
      == taken.filter(it => it.0 == outcome.setup).map(it => it.1).sorted()
    expect outcome.verdict.label == verdict(after_fixing(register, ids), setups[at])
  }
}

fn expect_shortest(register: Register, setups: [Setup], plan: Plan) {
  expect_sound(register, setups, plan)
  expect plan.is_shortest
    and all_plans(register, setups).map(it => it.size).min() == plan.fixes.size
}

test "plans are what the model finds by trying every set of barriers" (seed: u64) {
  set_time_limit(120s)
  games = blocked_games(seed).sorted_by(game => game.setups.count(it => fails_with(game, it, [])))
  for at in [0, 7, 9] { expect_like_model(games[at]) }
}

fn expect_like_model(register: Register) {
  plans = plans_for(register)
  var planned = List<Setup>()
  for at, setup in register.setups {
    match plans.outlooks[at] {
      :needs_no_fixes => expect verdict(register, setup) is "Can finish" | "Not confirmed"
      :unmapped => expect verdict(register, setup) == "No route mapped"
      :planned(plan) => {
        expect fails_with(register, setup, [])
        expect_shortest(register, [setup], plan)
        planned.push(setup)
      }
      :no_plan(marks) => {
        expect all_plans(register, [setup]).is_empty()
        expect marks.all(id => register.barrier(id)?.is_wont_fix == true)
        expect not fails_with(register, setup, usable(register) + marks)
        expect marks.all(
          id => fails_with(register, setup, usable(register) + marks.filter(it => it != id))
        )
      }
    }
  }

  expect (plans.together is none) == (planned.size < 2)
  if plans.together is some(plan) { expect_shortest(register, planned, plan) }
}

test "a plan that may not be the shortest is sound all the same" {
  set_time_limit(120s)
  register = drawn_game(each(3, 4, 7), 60, 3)
  plan = hurried_plan(register)
  expect not plan.is_shortest
  expect_sound(register, register.setups, plan)
}
