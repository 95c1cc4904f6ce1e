import ./fixtures { Step, generated }
import ./model { after_fixing, can_finish, in_every_plan }
import ./planning_games { blocked_games, ferry_game, marked, names_of, roads_game, tower_game }

fn essential_names(register: Register) -> List<Text> {
  names_of(register, essential_for(register).keys())
}

test "a barrier that a setting could stand in for is essential only if its menu won't be fixed" {
  expect essential_names(tower_game()) == ["Horn"]
  expect essential_names(marked(tower_game(), ["Beep"])) == ["Echo", "Drip", "Bell", "Horn"]
}

test "nothing is essential for a setup that has no plan, or a choice of routes" {
  expect essential_names(each(marked(tower_game(), ["Beep", "Horn"]), ferry_game(), roads_game(49)))
    == []
}

test "a course finishes just when the model does" (steps: List<Step>, fixes: List<fixtures.Place>) {
  register = generated(steps)
  ids = fixes.map(it => Int(it))
  for setup in register.setups {
    expect Course(register, setup).finishes_with(ids)
      == can_finish(after_fixing(register, ids), setup, :untested_too)
  }
}

test "what's essential is in every plan that the model finds" (seed: u64) {
  set_time_limit(120s)
  register = blocked_games(seed)[0]
  for setup in register.setups {
    expect essentials(register, setup, Course(register, setup)) == in_every_plan(register, setup)
  }
}
