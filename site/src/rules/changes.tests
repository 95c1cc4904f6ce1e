import ./fixtures { Step, add_barrier, add_setting, along, game, generated }

test "no run of changes leaves a loose end or a repeat" (steps: List<Step>) {
  register = generated(steps)
  expect register.is_whole() and register.has_no_repeats()
}

test "a section takes its connections, barriers and tests with it, and nothing else" {
  var register = game([(1, 2), (2, 3), (1, 3)], 3)
  add_barrier(edit register, 10, :inside(2))
  add_barrier(edit register, 11, along(1, 2))
  add_barrier(edit register, 12, along(1, 3))
  add_setting(edit register, 20, [1, 2], [10, 12])
  apply(edit register, :remove_section(2))
  expect register.links == [Link { from: 1, to: 3 }]
  expect register.barriers.map(it => it.id) == [12]
  expect register.settings[0].places == [1]
  expect register.workarounds == [Workaround { setting: 20, barrier: 12 }]
  expect register.setups[0].tested == [1, 3]
}

test "no other section is taken for the start once that has gone" {
  var register = game([(1, 2)], 2)
  apply(edit register, :remove_section(1))
  expect register.start is none
}

test "saving a section as it was changes nothing" {
  before = game([(1, 2), (2, 3), (2, 4), (3, 4)], 4)
  var register = copy before
  apply(edit register, :put_section(before.sections[1], [1], [4, 3], false))
  expect register == before
}

test "a setup keeps its tests unless it gains a limit" {
  var register = game([(1, 2)], 2)
  apply(edit register, :put_setup(1, "Muted", [:hearing]))
  expect register.setups[0].tested == [1, 2]
  apply(edit register, :put_setup(1, "Anyone", []))
  expect register.setups[0].tested == [1, 2]
  apply(edit register, :put_setup(1, "One hand", [:two_hands]))
  expect register.setups == [Setup { id: 1, name: "One hand", limits: [:two_hands], tested: [] }]
}

test "a copy comes last, and has its original's tests unless it gains a limit" {
  before = game([(1, 2)], 2)
  var register = copy before
  apply(edit register, :copy_setup(1, 2, "Same", [:hearing]))
  apply(edit register, :copy_setup(1, 3, "Fewer", []))
  apply(edit register, :copy_setup(1, 4, "More", [:speech, :hearing]))
  expect register == Register {
    ..before,
    setups: [
      before.setups[0],
      Setup { id: 2, name: "Same", limits: [:hearing], tested: [1, 2] },
      Setup { id: 3, name: "Fewer", limits: [], tested: [1, 2] },
      Setup { id: 4, name: "More", limits: [:hearing, :speech], tested: [] },
    ],
  }
}

test "a copy of a setup that has gone has no tests, and a copy never replaces a setup" {
  var register = game([(1, 2)], 2)
  apply(edit register, :copy_setup(9, 2, "Orphan", [:hearing]))
  expect register.setups[1] == Setup { id: 2, name: "Orphan", limits: [:hearing], tested: [] }
  before = copy register
  apply(edit register, :copy_setup(1, each(1, 2), "Again", []))
  expect register == before
}

test "Won't fix changes nothing else, a fix clears it, and a fixed barrier can't be given it" {
  var register = game([(1, 2), (2, 3)], 3)
  add_barrier(edit register, 10, :inside(2))
  var marked = copy register
  marked.barriers[0].is_wont_fix = true
  expect apply(edit register, :set_wont_fix(10, true)) == [] and register == marked

  apply(edit register, :set_fixed(10, true))
  apply(edit register, :set_wont_fix(10, true))
  expect register.barriers[0].is_fixed and not register.barriers[0].is_wont_fix
  apply(edit register, :set_fixed(10, false))
  expect not register.barriers[0].is_fixed and not register.barriers[0].is_wont_fix
}
