import ./changes
import ./fixtures { Step, add_barrier, add_setting, along, game, generated, untest }

fn report(register: Register) -> Progress { assess(register, register.setups[0]) }

test "each section says why it isn't passable" {
  var register = game([(1, 2), (2, 3), (3, 4), (4, 5)], 5)
  untest(edit register, 2)
  add_barrier(edit register, 10, :inside(4))
  expect report(register).standings == [:passable, :untested, :unconfirmed, :blocked, :cut_off]
  expect report(register).verdict is :impossible
}

test "a barrier on a side path or a shortcut doesn't end the game" {
  var register = game([(1, 2), (2, 3), (1, 4), (1, 3)], 3)
  add_barrier(edit register, 10, :inside(4))
  add_barrier(edit register, 11, along(1, 3))
  expect report(register).standings == [:passable, :passable, :passable, :blocked]
  expect report(register).verdict is :finishable
}

test "a game with two routes is impossible only when both are shut" {
  var register = game([(1, 2), (1, 3), (2, 4), (3, 4)], 4)
  add_barrier(edit register, 10, :inside(2))
  expect report(register).verdict is :finishable
  untest(edit register, 3)
  expect report(register).verdict is :unconfirmed
  add_barrier(edit register, 11, along(3, 4))
  expect report(register).verdict is :impossible
}

test "one ending is enough" {
  var register = game([(1, 2), (1, 3)], 3)
  register.sections[1].kind = :ending
  add_barrier(edit register, 10, :inside(2))
  expect report(register).verdict is :finishable
}

test "an ending that needs a setting from an untested menu isn't confirmed" {
  var register = game([(1, 2), (1, 3)], 3)
  add_barrier(edit register, 10, :inside(3))
  add_setting(edit register, 20, [2], [10])
  untest(edit register, 2)
  expect report(register).standings == [:passable, :untested, :unconfirmed]
  expect report(register).verdict is :unconfirmed
}

test "a map that's unfinished isn't blamed on a barrier" {
  var register = game([(1, 2), (3, 4)], 4)
  add_barrier(edit register, 10, :inside(2))
  expect report(register).verdict is :unmapped
  changes.apply(edit register, :remove_section(1))
  expect report(register).standings == [:cut_off, :cut_off, :cut_off]
  expect report(register).verdict is :unmapped
}

test "whatever is sure is also hoped for" (steps: List<Step>) {
  register = generated(steps)
  for setup in register.setups {
    progress = assess(register, setup)
    expect progress.sure.all(section => progress.hoped.has(section))
  }
}
