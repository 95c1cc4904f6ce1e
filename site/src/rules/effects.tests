import ./fixtures { add_barrier, add_setting, along, game, untest }
import ./progress { assess }
import ./workarounds { way_around }

test "a barrier's effect and a connection's crossing follow where the setting is" {
  var register = game([(1, 2), (1, 3), (1, 4), (1, 5), (5, 6)], 6)
  untest(edit register, 2)
  add_barrier(edit register, 10, along(1, 3))
  add_barrier(edit register, 11, along(1, 4))
  add_barrier(edit register, 12, along(1, 5))
  add_barrier(edit register, 13, :inside(6), demand: :speech)
  add_setting(edit register, 20, [2], [10, 11])
  add_setting(edit register, 21, [1], [10])
  add_setting(edit register, 22, [6], [12])

  setup = register.setups[0]
  progress = assess(register, setup)
  expect register.barriers.map(it => effect_of(register, setup, progress, it))
    == [:worked_around, :maybe_worked_around, :in_the_way, :harmless]
  expect register.barriers.map(it => way_around(register, setup, progress, it)?.id)
    == [some(21), some(20), none, none]
  expect register.barriers.map(it => is_met(register, setup, progress, it))
    == [true, true, true, false]
  expect register.links.map(it => crossing_of(register, setup, progress, it))
    == [:open, :open, :unconfirmed, :barred, :not_reached]
}
