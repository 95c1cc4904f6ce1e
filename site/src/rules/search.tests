import random
import ./planning_games { drawn_game, roads_game }
import ./register { Register, Setup }

// In these games a barrier's id is its position.
fn searched(register: Register, setups: [Setup], most_work: Int?) -> Found {
  given =
    register.barriers.map(it => if it.is_wont_fix { Choice.ruled_out } else { Choice.undecided })
  known = positions(register.barriers.map(it => not it.is_wont_fix))
  search(setups.map(it => Course(register, it)), given, known, most_work)
}

fn is_enough(courses: [Course], fixes: [Size]) -> Bool {
  ids = fixes.map(at => Int(at))
  courses.all(it => it.finishes_with(ids))
}

// Whether some `count` of the barriers in `left` are enough, along with `fixes`.
fn has_plan(courses: [Course], fixes: [Size], left: [Size], count: Int) -> Bool {
  if count == 0 { return is_enough(courses, fixes) }
  left.size >= count
    and is_enough(courses, fixes + left)
    and (has_plan(courses, fixes + left[..1], left[1..], count - 1)
      or has_plan(courses, fixes, left[1..], count))
}

test "no set of barriers that's enough is smaller than the one that's found" (seed: u64) {
  set_time_limit(120s)
  var rng = random.new(seed), register = drawn_game(seed, 8 + rng.below(7), 2 + rng.below(4))
  for edit barrier in register.barriers { barrier.is_wont_fix = rng.below(12) == 0 }
  allowed = positions(register.barriers.map(it => not it.is_wont_fix))
  setups = register.setups.filter(it => is_enough([Course(register, it)], allowed))
  for count in 1..=setups.size {
    courses = setups[..count].map(it => Course(register, it))
    found = searched(register, setups[..count], none)
    expect found.is_shortest and is_enough(courses, found.fixes)
    expect found.fixes.all(it => allowed.has(it))
    expect found.fixes.is_empty() or not has_plan(courses, [], allowed, found.fixes.size - 1)
  }
}

test "a menu that pays off only over many stages is found without branching" {
  register = roads_game(49)
  found = searched(register, register.setups, 0)
  expect found.fixes.size == 52 and found.is_shortest
}

test "a search that runs out of work says so, and still has a plan" {
  register = drawn_game(3, 60, 3)
  (hurried, full) =
    (searched(register, register.setups, 0), searched(register, register.setups, none))
  expect not hurried.is_shortest and full.is_shortest and full.fixes.size < hurried.fixes.size
  expect is_enough(register.setups.map(it => Course(register, it)), hurried.fixes)
}
