import ./rules/changes
import ./rules/fixtures { add_barrier, add_setting, along, game }
import ./rules/progress { assess }

fn verdict_of(register: Register) -> Text {
  verdict_sentence(register, assess(register, register.setups[0]))
}

fn no_gain_of(register: Register, barrier: Barrier) -> Text {
  traces = register.setups.map(setup => (setup, assess(register, setup)))
  no_gain_sentence(register, traces, barrier)
}

test "a game that has no route says what's missing" {
  var register = game([(1, 2), (3, 4)], 4)
  expect verdict_of(register) == "No connections lead from the start to an ending."
  changes.apply(edit register, :remove_section(4))
  expect verdict_of(register) == "No section is marked as an ending."
  changes.apply(edit register, :remove_section(1))
  expect verdict_of(register) == "No section is marked as the start."
}

test "a barrier on a shortcut, or off the map, says why fixing it gains nothing" {
  var register = game([(1, 2), (2, 3), (1, 3), (4, 5)], 3)
  add_barrier(edit register, 10, along(1, 3))
  add_barrier(edit register, 11, :inside(5))
  expect register.barriers.map(barrier => no_gain_of(register, barrier))
    == ["There's another way to S3.", "No connections lead to it from the start."]
}

// The title leads to two menus, 2 and 3, and to a cave, 4, which leads to the ending. Each menu has
// a setting that gets around the barrier in the cave.
fn cave_game() -> Register {
  var register = game([(1, 2), (1, 3), (1, 4), (4, 5)], 5)
  add_barrier(edit register, 10, :inside(4))
  add_setting(edit register, 20, [2], [10])
  add_setting(edit register, 21, [3], [10])
  register
}

test "a setting in a blocked menu isn't named as a workaround" {
  var register = cave_game()
  expect no_gain_of(register, register.barriers[0])
    == "It has a workaround in “W20” or “W21”, which no known barrier keeps out of reach."
  add_barrier(edit register, 11, :inside(3))
  expect no_gain_of(register, register.barriers[0])
    == "It has a workaround in “W20”, which no known barrier keeps out of reach."
}

test "a setting that only some setups can reach isn't named for them all" {
  var register = cave_game()
  changes.apply(edit register, :put_setup(1, "Ann", [:hearing, :sight]))
  changes.apply(edit register, :put_setup(2, "Bo", [:hearing, :speech]))
  add_barrier(edit register, 11, :inside(3), demand: :sight)
  expect no_gain_of(register, register.barriers[0])
    == "It has a workaround in “W20”, which no known barrier keeps out of reach."
  add_barrier(edit register, 12, :inside(2), demand: :speech)
  expect no_gain_of(register, register.barriers[0])
    == "Each setup has a workaround that no known barrier keeps out of its reach: “W20” for Ann; “W21” for Bo."
}
