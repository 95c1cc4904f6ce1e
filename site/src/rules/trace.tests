import ./fixtures { Step, add_barrier, add_setting, along, game, generated, untest }

fn passed(register: Register, trust: Trust = :tested_only) -> List<Id> {
  trace(register, register.setups[0], trust).sorted()
}

test "a barrier stops only the setups that can't meet its demand" {
  var register = game([(1, 2), (2, 3), (3, 4)], 4)
  add_barrier(edit register, 10, :inside(2), demand: :mashing)
  add_barrier(edit register, 11, :inside(4))
  expect passed(register) == [1, 2, 3]
}

test "a barrier on one way out leaves the section and its other ways open" {
  var register = game([(1, 2), (1, 3)], 3)
  add_barrier(edit register, 10, along(1, 2))
  expect passed(register) == [1, 3]
}

test "a setting counts if its menu comes first, but not if it lies beyond the barrier" {
  var register = game([(1, 2), (2, 3), (1, 4)], 3)
  add_barrier(edit register, 10, :inside(2))
  add_setting(edit register, 20, [3], [10])
  expect passed(register) == [1, 4]
  add_setting(edit register, 20, [3, 4], [10])
  expect passed(register) == [1, 2, 3, 4]
}

test "a setting can't open the menu that it's in" {
  var register = game([(1, 2)], 2)
  add_barrier(edit register, 10, :inside(2))
  add_setting(edit register, 20, [2], [10])
  expect passed(register) == [1]
}

test "two settings that are each behind the other's barrier are both out of reach" {
  var register = game([(1, 2), (1, 3)], 3)
  add_barrier(edit register, 10, :inside(2))
  add_barrier(edit register, 11, :inside(3))
  add_setting(edit register, 20, [3], [10])
  add_setting(edit register, 21, [2], [11])
  expect passed(register) == [1]
  add_setting(edit register, 22, [1], [11])
  expect passed(register) == [1, 2, 3]
}

test "a setting in an untested menu is only a hope" {
  var register = game([(1, 2), (1, 3)], 3)
  add_barrier(edit register, 10, :inside(3))
  add_setting(edit register, 20, [2], [10])
  untest(edit register, 2)
  expect passed(register) == [1]
  expect passed(register, trust: :untested_too) == [1, 2, 3]
}

// The model is a player who walks one step at a time, switches on what they find, and may go back
// to the start. It shares no code with `trace`.
fn walked(register: Register, setup: Setup, trust: Trust) -> List<Id> {
  start = register.start else return []
  var waiting: List<(Id, List<Id>)> = [(start, [])]
  var seen = Set<(Id, List<Id>)>(), found = Set<Id>()
  while waiting.pop() is some((here, switched_on)) {
    if not seen.add((here, switched_on)) { continue }
    if trust is :tested_only and not setup.tested.has(here) { continue }
    if is_barred(register, setup, switched_on, :inside(here)) { continue }
    found.add(here)
    now_on =
      register.settings.filter(it => switched_on.has(it.id) or it.places.has(here)).map(it => it.id)
    waiting.push((start, now_on))
    for link in register.links {
      if link.from == here and not is_barred(register, setup, now_on, :along(link)) {
        waiting.push((link.to, now_on))
      }
    }
  }

  found.keys().sorted()
}

fn is_barred(register: Register, setup: Setup, switched_on: [Id], spot: Spot) -> Bool {
  register.barriers
    .filter(it => it.spot == spot and not it.is_fixed and setup.limits.has(it.demand))
    .any(barrier => not register.settings_for(barrier.id).any(it => switched_on.has(it.id)))
}

test "a trace finds what a player who tries everything finds" (steps: List<Step>, trust: Trust) {
  register = generated(steps)
  for setup in register.setups {
    expect trace(register, setup, trust).sorted() == walked(register, setup, trust)
  }
}
