import random
import ./changes { Change, apply }
import ./fixing { with_fixed }
import ./fixtures {
  Step, add_barrier, add_setting, along, change_for, game, generated, random_games, untest,
}
import ./model { after_copying, due_again, standings, verdict }
import ./register { Barrier, Setting }

// The sections whose tests the change takes away.
fn lost(register: Register, change: Change) -> List<Id> {
  var edited = copy register
  apply(edit edited, change).map(retest => retest.section)
}

// The title leads to a menu, 2, and to a boss, 3, which leads to the ending. Barrier 10 is in the
// boss, and setting 20 is in the menu, but gets around nothing yet.
fn boss_game() -> Register {
  var register = game([(1, 2), (1, 3), (3, 4)], 4)
  add_barrier(edit register, 10, :inside(3))
  add_setting(edit register, 20, [2], [])
  register
}

test "a fix takes the test of the barrier's section, and reopening doesn't give it back" {
  var register = boss_game()
  expect apply(edit register, :set_fixed(10, true)) == [Retest { setup: 1, section: 3 }]
  expect apply(edit register, :set_fixed(10, false)).is_empty()
  expect register.setups[0].tested == [1, 2, 4]
}

test "a barrier on a connection takes the test of the section that it leaves" {
  var register = game([(1, 2), (2, 3), (2, 1)], 3)
  add_barrier(edit register, 10, along(2, each(1, 3)))
  expect lost(register, :set_fixed(10, true)) == [2]
}

test "a barrier that the setup doesn't get as far as still calls for a retest" {
  var register = boss_game()
  add_barrier(edit register, 11, :inside(4))
  expect lost(register, :set_fixed(11, true)) == [4]
}

test "a setting takes a test if its menu is untested, but not if that's blocked" {
  var register = boss_game()
  untest(edit register, 2)
  expect lost(register, :put_barrier(register.barriers[0], [20])) == [3]
  add_barrier(edit register, 11, :inside(2))
  expect lost(register, :put_barrier(register.barriers[0], [20])).is_empty()
}

test "a barrier that didn't stop the setup takes no test" {
  var register = boss_game()
  add_barrier(edit register, 11, :inside(4), demand: :speech)
  expect lost(register, :set_fixed(11, true)).is_empty()
  expect lost(register, :put_barrier(Barrier { ..register.barriers[0], id: 12 }, [20])).is_empty()
  add_setting(edit register, 20, [2], [10])
  untest(edit register, 2)
  expect lost(register, :set_fixed(10, true)).is_empty()
}

test "whatever brings a setting into reach takes the test of the section that it helps with" {
  var register = boss_game()
  apply(edit register, :put_setup(2, "Bo", [:hearing, :sight]))
  apply(edit register, :remove_setup(1))
  for section in 1..=4 { apply(edit register, :set_tested(2, section, true)) }
  add_barrier(edit register, 11, along(1, 2), demand: :sight)
  add_setting(edit register, 20, [2], [10])

  expect lost(register, :set_fixed(11, true)) == [1, 3]
  expect lost(register, :remove_barrier(11)) == [3]
  expect lost(register, :put_barrier(Barrier { ..register.barriers[1], demand: :speech }, []))
    == [3]
  expect lost(register, :put_section(register.sections[1], [1], [1, 3], true)) == [3]
  expect lost(register, :put_setting(Setting { ..register.settings[0], places: [1] }, [10])) == [3]
  expect lost(register, :put_setup(2, "Bo", [:hearing])) == [1, 3]
}

test "a copy isn't credited with a section where its original was stopped for want of a setting" {
  var register = boss_game()
  register.setups[0].limits = [:hearing, :sight]
  add_barrier(edit register, 11, :inside(2), demand: :sight)
  add_setting(edit register, 20, [2], [10])
  expect lost(register, :copy_setup(1, 2, "Same", [:hearing, :sight])).is_empty()
  expect apply(edit register, :copy_setup(1, 2, "Sighted", [:hearing]))
    == [Retest { setup: 2, section: 2 }, Retest { setup: 2, section: 3 }]
  expect register.setups.map(it => it.tested) == [[1, 2, 3, 4], [1, 4]]
}

test "a correction keeps its section's tests, unless it frees another barrier there" {
  var register = game([(1, 2), (2, 3), (2, 4)], 4)
  add_barrier(edit register, 10, along(2, 3))
  add_barrier(edit register, 11, along(2, 4))
  expect lost(register, :remove_barrier(10)).is_empty()
  expect lost(register, :put_section(register.sections[2], [1, 2], [], false)).is_empty()
  add_setting(edit register, 20, [3], [11])
  expect lost(register, :remove_barrier(10)) == [2]
  expect lost(register, :put_section(register.sections[2], [1, 2], [], false)) == [2]
}

test "a barrier that's moved and given a setting at once takes the test of its new section" {
  register = boss_game()
  moved = Barrier { ..register.barriers[0], spot: :inside(4) }
  expect lost(register, :put_barrier(moved, [])).is_empty()
  expect lost(register, :put_barrier(moved, [20])) == [4]
}

fn tests_in(register: Register) -> List<(Id, Id)> {
  register.setups.flat_map(setup => setup.tested.map(section => (setup.id, section)))
}

fn compare_with_model(before: Register, change: Change) {
  var after = copy before
  taken = apply(edit after, change).map(it => (it.setup, it.section))
  if change is :copy_setup(original, id, name, limits) {
    expect (after, taken) == after_copying(before, original, id, name, limits)
    return
  }

  due = due_again(before, after)
  expect tests_in(after).all(it => not due.has(it))
  expect taken.all(it => due.has(it) and tests_in(before).has(it))

  // These lose tests for reasons of their own.
  if change is :remove_setup(_) | :remove_section(_) | :set_tested(_, _, _) { return }
  if change is :put_setup(id, _, limits)
      and before.setup(id) is some(earlier)
      and not limits.all(it => earlier.limits.has(it)) {
    return
  }

  expect tests_in(after) == tests_in(before).filter(it => not due.has(it))
  expect taken == tests_in(before).filter(it => due.has(it))
}

test "any edit takes just the tests that the model does" (steps: List<Step>, last: Step) {
  register = generated(steps)
  compare_with_model(register, change_for(register, last))
}

test "an edit to a crowded game takes just the tests that the model does" (seed: u64) {
  var rng = random.new(seed)
  for register in random_games(seed) {
    (barrier, other) = (register.barriers[rng.below(10)], register.barriers[rng.below(10)])
    (section, setting) = (register.sections[rng.below(7)], register.settings[rng.below(4)])
    edits: List<Change> = [
      :set_fixed(barrier.id, true),
      :remove_barrier(barrier.id),
      :put_barrier(Barrier { ..other, id: barrier.id }, [setting.id]),
      :put_setting(Setting { ..setting, places: [section.id] }, [barrier.id, other.id]),
      :put_section(section, [1], register.exits(section.id), section.id == 1),
      :put_setup(1, "P1", [:sight]),
      :copy_setup(1, 4, "P4", register.setups[0].limits),
      :copy_setup(1, 4, "P4", [:sight]),
      :copy_setup(2, 4, "P4", [barrier.demand]),
    ]
    for change in edits { compare_with_model(register, change) }
  }
}

test "marking fixes and redoing the tests that they took gives their preview" (seed: u64) {
  var rng = random.new(seed)
  for before in random_games(seed) {
    ids = rng.sample(before.barriers.map(it => it.id), 1 + rng.below(3))
    var after = copy before, taken = List<Retest>()
    for id in ids { taken.append(apply(edit after, :set_fixed(id, true))) }
    for at, setup in before.setups {
      expect verdict(after, after.setups[at]) != "Can't finish"
        or verdict(before, setup) == "Can't finish"
    }

    for retest in taken {
      apply(edit after, :set_tested(retest.setup, retest.section, true))
    }

    for at, setup in before.setups {
      expect standings(after, after.setups[at]) == standings(with_fixed(before, ids), setup)
    }
  }
}
