import ./fixtures { Step, add_barrier, add_setting, along, game, generated, random_games, untest }
import ./model { walked }

fn passed(register: Register, trust: Trust = :tested_only) -> List<Id> {
  trace(register, register.setups[0], trust).sorted()
}

test "a barrier stops only the setups that can't meet its demand" {
  var register = game([(1, 2), (2, 3), (3, 4)], 4)
  add_barrier(edit register, 10, :inside(2), demand: :mashing)
  add_barrier(edit register, 11, :inside(4))
  expect passed(register) == [1, 2, 3]
}

test "a barrier on one way out leaves the section and its other ways open" {
  var register = game([(1, 2), (1, 3)], 3)
  add_barrier(edit register, 10, along(1, 2))
  expect passed(register) == [1, 3]
}

test "a setting counts if its menu comes first, but not if it lies beyond the barrier" {
  var register = game([(1, 2), (2, 3), (1, 4)], 3)
  add_barrier(edit register, 10, :inside(2))
  add_setting(edit register, 20, [3], [10])
  expect passed(register) == [1, 4]
  add_setting(edit register, 20, [3, 4], [10])
  expect passed(register) == [1, 2, 3, 4]
}

test "a level's own pause menu counts if the level's opening is a section of its own" {
  var register = game([(1, 2), (2, 3), (2, 4)], 4)
  add_barrier(edit register, 10, :inside(4))
  add_setting(edit register, 20, [3], [10])
  expect passed(register) == [1, 2, 3, 4]
}

test "a setting can't open the menu that it's in" {
  var register = game([(1, 2)], 2)
  add_barrier(edit register, 10, :inside(2))
  add_setting(edit register, 20, [2], [10])
  expect passed(register) == [1]
}

test "two settings that are each behind the other's barrier are both out of reach" {
  var register = game([(1, 2), (1, 3)], 3)
  add_barrier(edit register, 10, :inside(2))
  add_barrier(edit register, 11, :inside(3))
  add_setting(edit register, 20, [3], [10])
  add_setting(edit register, 21, [2], [11])
  expect passed(register) == [1]
  add_setting(edit register, 22, [1], [11])
  expect passed(register) == [1, 2, 3]
}

test "a setting in an untested menu is only a hope" {
  var register = game([(1, 2), (1, 3)], 3)
  add_barrier(edit register, 10, :inside(3))
  add_setting(edit register, 20, [2], [10])
  untest(edit register, 2)
  expect passed(register) == [1]
  expect passed(register, trust: :untested_too) == [1, 2, 3]
}

test "a trace finds what a player who tries everything finds" (steps: List<Step>, trust: Trust) {
  register = generated(steps)
  for setup in register.setups {
    expect trace(register, setup, trust).sorted() == walked(register, setup, trust)
  }
}

test "a trace of a crowded game finds what a player who tries everything finds" (
  seed: u64,
  trust: Trust,
) {
  for register in random_games(seed) {
    for setup in register.setups {
      expect trace(register, setup, trust).sorted() == walked(register, setup, trust)
    }
  }
}
