// Looks for the fewest fixes that let some setups finish. No quick way to that is known in general,
// so this branches on one barrier at a time, and drops each branch that can't beat the best so far.
//
// Its bound comes from *cuts*. A cut is a set of barriers of which any plan has to fix at least
// one, so cuts that share no barrier call for a fix each.
//
// Nothing here is proved, and plans.stet checks what it finds. Barriers go by their positions.
import ./course { Course, Hurdle, Run }

pub type Choice = undecided | chosen | ruled_out

// `is_shortest` is false if the search ran out of work, and a shorter plan may exist.
pub data Found { fixes: List<Size>, is_shortest: Bool }

// `meets` has, for each course, whether each barrier is one of its hurdles. The courses are all of
// one game, so they share `ways_in`, which has the steps that lead to each point.
type Search {
  courses: List<Course>,
  meets: List<List<Bool>>,
  efforts: List<Int>,
  ways_in: List<List<Size>>,
  best: List<Size>,
  work: Int = 0,
}

// `known` is a plan to beat. Work is counted in steps that are tried, and not in time, so that the
// answer is the same on any machine.
pub fn search(courses: [Course], given: [Choice], known: [Size], most_work: Int?) -> Found {
  var state = Search(courses, given.size, known)
  var branches: List<List<Choice>> = [given]
  while branches.pop() is some(choices) {
    if most_work is some(most) and state.work > most {
      return Found { fixes: state.best, is_shortest: false }
    }

    barrier = state.try_branch(choices) else continue
    for choice in [Choice.ruled_out, :chosen] {
      var branch = copy choices
      branch[barrier] = choice
      branches.push(branch)
    }
  }

  Found { fixes: state.best, is_shortest: true }
}

fn Search.new(all: [Course], barriers: Size, known: [Size]) -> Search {
  var ways_in = List.filled(all[0].ways_out.size, List<Size>())
  for at, step in all[0].steps { ways_in[step.to].push(at) }

  // Whatever lets a setup finish lets through one that meets only some of its barriers. So the
  // hardest come first, and those that add nothing are left out.
  var state = Search { courses: [], meets: [], efforts: [], ways_in, best: known }
  for course in all.sorted_by(it => -it.steps.sum(step => step.hurdles.size)) {
    met = course.steps.flat_map(step => step.hurdles.map(it => it.barrier))
    if state.meets.any(harder => met.all(barrier => harder[barrier])) { continue }
    var meets = List.filled(barriers, false)
    for barrier in met { meets[barrier] = true }
    state.courses.push(course)
    state.meets.push(meets)
    state.efforts.push(effort(course))
  }

  state
}

// The work of going over a course once. Looking in a place for a setting is far quicker than a
// step.
fn effort(course: Course) -> Int {
  course.steps.size + course.steps.sum(step => step.hurdles.sum(it => it.places.size)) / 8
}

// Makes a plan that keeps to these choices, and keeps it if it's the best yet. Returns a barrier to
// branch on, or none if the choices allow nothing shorter than the best.
fn Search.try_branch(edit self, choices: [Choice]) -> Size? {
  var is_fixed = choices.map(it => it is :chosen), cuts = List<List<Size>>()
  var fewest = is_fixed.count(it => it)
  if fewest >= @best.size { return none }

  // Each cut is fixed whole before the next is found, so no two share a barrier.
  for at in 0..@courses.size {
    var run = @courses[at].play(is_fixed)
    @work += @efforts[at]
    while not @courses[at].is_finished(run) {
      is_beyond = end_zone(@courses[at], @ways_in, choices, is_fixed, run.reached)
      cut = cut_before(@courses[at], is_beyond, choices, is_fixed, run)
      @work += @efforts[at]
      fewest += 1
      if cut.is_empty() or fewest >= @best.size { return none }
      for barrier in cut { is_fixed[barrier] = true }
      cuts.push(cut)
      @courses[at].play_on(is_fixed, edit run)
    }
  }

  for cut in reverse cuts {
    for barrier in cut { @drop_if_spare(edit is_fixed, barrier) }
  }

  fixes = positions(is_fixed)
  if fixes.size < @best.size { @best = fixes }
  if fewest >= @best.size { return none }

  // The plan is longer than the bound, so it takes several fixes from some cut.
  crowded = cuts.filter(cut => cut.count(it => is_fixed[it]) > 1).min_by(cut => cut.size)
    else panic("a plan that's above its bound has a crowded cut")
  crowded.first_where(it => is_fixed[it])
}

fn Search.drop_if_spare(edit self, edit is_fixed: List<Bool>, barrier: Size) {
  is_fixed[barrier] = false
  for at in 0..@courses.size {
    if not @meets[at][barrier] { continue }
    @work += @efforts[at]
    if not @courses[at].is_finished(@courses[at].play(is_fixed)) {
      is_fixed[barrier] = true
      return
    }
  }
}

// Marks the endings, and other points that haven't been reached, until each step into them from
// outside has a hurdle whose settings are all inside. Only a fix can then let a player in.
fn end_zone(
  course: Course,
  ways_in: [List<Size>],
  choices: [Choice],
  is_fixed: [Bool],
  reached: [Bool],
) -> List<Bool> {
  var is_beyond = List.filled(reached.size, false)
  var points = copy course.endings, shut = List<Size>()
  loop {
    while points.pop() is some(point) {
      if is_beyond[point] { continue }
      is_beyond[point] = true
      for at in ways_in[point] {
        step = course.steps[at]
        if step.hurdles.any(it => it.stops(is_fixed, reached)) {
          shut.push(at)
        } else {
          points.push(step.from)
        }
      }
    }

    step = course.steps[shut.pop() else return is_beyond]
    if is_beyond[step.from] or step.hurdles.any(it => seals(it, is_fixed, is_beyond)) { continue }

    // Taking in a setting's places widens the cut, which weakens the bound. So that comes last.
    if not reached[step.from] {
      points.push(step.from)
    } else {
      hurdle = step.hurdles
          .filter(it => it.stops(is_fixed, reached))
          .min_by(it => choices[it.barrier] is :undecided)
        else panic("the step is shut")
      points.extend(hurdle.places)
    }
  }
}

fn seals(hurdle: Hurdle, is_fixed: [Bool], is_beyond: [Bool]) -> Bool {
  not is_fixed[hurdle.barrier] and hurdle.places.all(place => is_beyond[place])
}

// One barrier from each step by which a player could first get into the zone. It's empty if the
// barriers that are ruled out leave no way in.
fn cut_before(
  course: Course,
  is_beyond: [Bool],
  choices: [Choice],
  is_fixed: [Bool],
  run: Run,
) -> List<Size> {
  var cut = List<Size>(), is_before = copy run.reached, ahead = copy run.waiting
  while ahead.pop() is some(at) {
    step = course.steps[at]
    if is_before[step.to] { continue }
    if step.hurdles.any(
      it => choices[it.barrier] is :ruled_out and seals(it, is_fixed, is_beyond)
    ) {
      continue
    }

    if is_beyond[step.to] {
      hurdle = step.hurdles.first_where(it => seals(it, is_fixed, is_beyond))
        else panic("each step into the zone is sealed")
      cut.push(hurdle.barrier)
    } else {
      is_before[step.to] = true
      for next in course.ways_out[step.to] { ahead.push(next) }
    }
  }

  cut
}

pub fn positions(flags: [Bool]) -> List<Size> {
  var found = List<Size>()
  for at, is_set in flags {
    if is_set { found.push(at) }
  }

  found
}
