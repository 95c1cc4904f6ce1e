import ./rules/changes
import ./rules/fixtures { add_barrier, along, game }
import ./rules/progress { assess }

fn verdict_of(register: Register) -> Text {
  verdict_sentence(register, assess(register, register.setups[0]))
}

test "a game that has no route says what's missing" {
  var register = game([(1, 2), (3, 4)], 4)
  expect verdict_of(register) == "No connections lead from the start to an ending."
  changes.apply(edit register, :remove_section(4))
  expect verdict_of(register) == "No section is marked as an ending."
  changes.apply(edit register, :remove_section(1))
  expect verdict_of(register) == "No section is marked as the start."
}

test "a barrier on a shortcut, or off the map, says why fixing it gains nothing" {
  var register = game([(1, 2), (2, 3), (1, 3), (4, 5)], 3)
  add_barrier(edit register, 10, along(1, 3))
  add_barrier(edit register, 11, :inside(5))
  traces = register.setups.map(setup => (setup, assess(register, setup)))
  expect register.barriers.map(barrier => no_gain_sentence(register, traces, barrier))
    == ["There's another way to S3.", "No connections lead to it from the start."]
}
