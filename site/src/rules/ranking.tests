import ./changes
import ./fixing { with_fixed }
import ./fixtures { Step, add_barrier, add_setting, game, generated, untest }
import ./progress { Standing, assess }

fn scores(register: Register) -> List<(Id, Int)> {
  rank(register, register.setups).map(fix => (fix.barrier.id, fix.unlocked()))
}

test "a fix unlocks the sections up to the next barrier" {
  var register = game([(1, 2), (2, 3), (3, 4), (4, 5), (1, 6)], 5)
  add_barrier(edit register, 10, :inside(6))
  add_barrier(edit register, 11, :inside(4))
  add_barrier(edit register, 12, :inside(2))
  expect scores(register) == [(12, 2), (10, 1), (11, 0)]
  expect scores(with_fixed(register, [12])) == [(11, 2), (10, 1)]
}

test "opening a settings menu also unlocks whatever its settings get around" {
  var register = game([(1, 2), (1, 3), (3, 4)], 4)
  add_barrier(edit register, 10, :inside(3))
  add_barrier(edit register, 11, :inside(2))
  add_setting(edit register, 20, [2], [10])
  expect scores(register) == [(11, 3), (10, 2)]
}

test "a fix never makes an untested section passable, nor one beyond it" {
  var register = game([(1, 2), (2, 3), (3, 4)], 4)
  add_barrier(edit register, 10, :inside(2))
  untest(edit register, 3)
  expect rank(register, register.setups)[0].gains
    == [Gain { setup: 1, passable: [2], to_confirm: [3, 4], opens_ending: true }]
}

test "a tie goes to the fix that opens an ending" {
  var register = game([(1, 2), (1, 3)], 3)
  add_barrier(edit register, 10, :inside(2))
  add_barrier(edit register, 11, :inside(3))
  expect scores(register) == [(11, 1), (10, 1)]
}

test "a tie in score and endings goes to the barrier that was recorded first, whatever its id" {
  var register = game([(1, 2), (1, 3), (1, 4), (1, 5)], 5)
  add_barrier(edit register, 11, :inside(4))
  add_barrier(edit register, 12, :inside(2))
  add_barrier(edit register, 10, :inside(3))
  expect scores(register) == [(11, 1), (12, 1), (10, 1)]
}

fn level(standing: Standing) -> Int {
  match standing {
    :passable => 2
    :unconfirmed | :untested => 1
    :blocked | :cut_off => 0
  }
}

test "a fix's score is how many standings improve when it's really made" (steps: List<Step>) {
  register = generated(steps)
  for fix in rank(register, register.setups) {
    var fixed = copy register, improved = 0
    changes.apply(edit fixed, :set_fixed(fix.barrier.id, true))
    for setup in register.setups {
      (before, after) = (assess(register, setup), assess(fixed, setup))
      for at, standing in before.standings {
        if level(after.standings[at]) > level(standing) { improved += 1 }
      }
    }

    expect fix.unlocked() == improved
  }
}
