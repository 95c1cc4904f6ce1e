// A slow, plain account of the rules, for tests to compare with.
import ./meaning { Trust }
import ./register { Demand, Id, Link, Register, Setup, Spot }

// The model is a player who walks one step at a time, switches on what they find, and may go back
// to the start. It shares no code with `trace`.
pub fn walked(register: Register, setup: Setup, trust: Trust) -> List<Id> {
  start = register.start else return []
  var waiting: List<(Id, List<Id>)> = [(start, [])]
  var seen = Set<(Id, List<Id>)>(), found = Set<Id>()
  while waiting.pop() is some((here, switched_on)) {
    if not seen.add((here, switched_on)) { continue }
    if trust is :tested_only and not setup.tested.has(here) { continue }
    if is_barred(register, setup, switched_on, :inside(here)) { continue }
    found.add(here)
    now_on =
      register.settings.filter(it => switched_on.has(it.id) or it.places.has(here)).map(it => it.id)
    waiting.push((start, now_on))
    for link in register.links {
      if link.from == here and not is_barred(register, setup, now_on, :along(link)) {
        waiting.push((link.to, now_on))
      }
    }
  }

  found.keys().sorted()
}

fn is_barred(register: Register, setup: Setup, switched_on: [Id], spot: Spot) -> Bool {
  register.barriers
    .filter(it => it.spot == spot and not it.is_fixed and setup.limits.has(it.demand))
    .any(barrier => not register.settings_for(barrier.id).any(it => switched_on.has(it.id)))
}

// Whether a player who has been to these sections, and switched on all that's there, is stopped.
fn is_barred_after(register: Register, setup: Setup, visited: [Id], spot: Spot) -> Bool {
  found = register.settings.filter(it => it.places.any(place => visited.has(place)))
  is_barred(register, setup, found.map(it => it.id), spot)
}

// The words that README.md gives for how each section stands, in the register's order.
pub fn standings(register: Register, setup: Setup) -> List<Text> {
  (sure, hoped) = (walked(register, setup, :tested_only), walked(register, setup, :untested_too))
  register.sections.map(section => {
    id = section.id
    ways_in = register.links.filter(link => link.to == id and hoped.has(link.from))
    if sure.has(id) { return "Passable" }
    if hoped.has(id) {
      return if setup.tested.has(id) { "Unconfirmed" } else { "Untested" }
    }

    if register.start == id { return "Blocked" }
    if ways_in.all(link => is_barred_after(register, setup, hoped, :along(link))) {
      "Cut off"
    } else {
      "Blocked"
    }
  })
}

pub fn can_cross(register: Register, setup: Setup, trust: Trust, link: Link) -> Bool {
  visited = walked(register, setup, trust)
  visited.has(link.from) and not is_barred_after(register, setup, visited, :along(link))
}

pub fn can_finish(register: Register, setup: Setup, trust: Trust) -> Bool {
  visited = walked(register, setup, trust)
  register.sections.any(it => it.kind is :ending and visited.has(it.id))
}

pub fn verdict(register: Register, setup: Setup) -> Text {
  if can_finish(register, setup, :tested_only) { return "Can finish" }
  if can_finish(register, setup, :untested_too) { return "Not confirmed" }
  if can_finish(Register { ..register, barriers: [] }, setup, :untested_too) {
    return "Can't finish"
  }

  "No route mapped"
}

// Whether the player gets to a setting for this barrier.
pub fn finds_setting(register: Register, setup: Setup, trust: Trust, barrier: Id) -> Bool {
  visited = walked(register, setup, trust)
  register.settings_for(barrier).any(it => it.places.any(place => visited.has(place)))
}

// The tests, as a setup and a section, that an edit from `before` to `after` calls for again.
pub fn due_again(before: Register, after: Register) -> List<(Id, Id)> {
  var due = List<(Id, Id)>()
  for earlier in before.setups {
    setup = after.setup(earlier.id) else continue
    for barrier in before.barriers {
      if barrier.is_fixed or not earlier.limits.has(barrier.demand) { continue }
      if finds_setting(before, earlier, :untested_too, barrier.id) { continue }
      edited = after.barrier(barrier.id) else continue
      is_taken_off = not setup.limits.has(barrier.demand)
      if is_taken_off or edited.is_fixed or finds_setting(after, setup, :untested_too, barrier.id) {
        due.push(match edited.spot {
          :inside(section) => (setup.id, section)
          :along(link) => (setup.id, link.from)
        })
      }
    }
  }

  due
}

// The register once `original` has been duplicated, and the tests that the copy has to do again. It
// has the original's tests, but for those that a setup loses when its limits change.
pub fn after_copying(
  before: Register,
  original: Id,
  id: Id,
  name: Str,
  chosen: [Demand],
) -> (Register, List<(Id, Id)>) {
  if before.setup(id) is not none { return (before, []) }
  var added = Setup { id, name, limits: Demand.all.filter(it => chosen.has(it)), tested: [] }
  var due = List<(Id, Id)>()
  if before.setup(original) is some(source) and chosen.all(it => source.limits.has(it)) {
    freed = due_again(
      Register { ..before, setups: [Setup { ..source, id }] },
      Register { ..before, setups: [added] },
    )
    for section in source.tested {
      if freed.has((id, section)) { due.push((id, section)) } else { added.tested.push(section) }
    }
  }

  (Register { ..before, setups: before.setups + [added] }, due)
}

pub fn after_fixing(register: Register, fixes: [Id]) -> Register {
  Register { ..register, barriers: register.barriers.filter(it => not fixes.has(it.id)) }
}

// Every plan for these setups, however long, found by trying every set of barriers.
pub fn all_plans(register: Register, setups: [Setup]) -> List<List<Id>> {
  var sets: List<List<Id>> = [[]]
  for barrier in register.barriers {
    if barrier.is_fixed or barrier.is_wont_fix { continue }
    sets += sets.map(set => set + [barrier.id])
  }

  sets.filter(set => {
    fixed = after_fixing(register, set)
    setups.all(setup => verdict(fixed, setup) != "Can't finish")
  })
}

pub fn in_every_plan(register: Register, setup: Setup) -> List<Id> {
  plans = all_plans(register, [setup])
  if plans.is_empty() { return [] }
  register.barriers.map(it => it.id).filter(id => plans.all(plan => plan.has(id)))
}
