// The game as one setup meets it, in a form that's quick to play again and again. Planning asks
// thousands of times whether some fixes would be enough, and `trace` is too slow for that.
import ./planning { can_enter_after, is_clear_after, is_stuck, lets_finish, without }
import ./register { Id, Link, Register, Setup, Spot }

part proofs/course

// Each section has two points: a player gets into it, and then gets through it.
pub type Point = Size

// `barrier` is a position in the register. Any of `places` has a setting that gets around it.
pub data Hurdle { barrier: Size, places: List<Point> }

// A way through a section, or along a connection.
pub data Step { from: Point, to: Point, hurdles: List<Hurdle> }

// `ways_out` has, for each point, the positions of the steps that leave it.
pub data Course {
  start: Point?,
  endings: List<Point>,
  steps: List<Step>,
  ways_out: List<List<Size>>,
  barrier_positions: Map<Id, Size>,
}

// The course is this setup's, in this register.
pub spec fn Course.is_of(self, register: Register, setup: Setup) -> Bool {
  is_laid_out(register, setup, self)
    and has_ways_out(@steps, @ways_out)
    and has_positions(register, @barrier_positions)
}

pub fn Course.new(register: Register, setup: Setup) -> Course {
  claim if register.is_sound() { result.is_of(register, setup) }

  steps = steps_for(register, setup)
  start = register.start.map(id => into(register, id))
  endings = register.sections.filter(it => it.kind is :ending).map(it => through(register, it.id))
  Course {
    start,
    endings,
    ways_out: ways_out_of(steps, 2 * register.sections.size),
    steps,
    barrier_positions: positions_in(register),
  }
}

fn steps_for(register: Register, setup: Setup) -> List<Step> {
  claim if register.is_sound() { has_steps(register, setup, result) }

  insides = register.sections.map(section => Step {
    from: into(register, section.id),
    to: through(register, section.id),
    hurdles: hurdles_at(register, setup, :inside(section.id)),
  })

  crossings = register.links.map(link => Step {
    from: through(register, link.from),
    to: into(register, link.to),
    hurdles: hurdles_at(register, setup, :along(link)),
  })

  insides + crossings
}

fn ways_out_of(steps: [Step], points: Size) -> List<List<Size>> {
  claim result.size == points and has_ways_out(steps, result)

  var ways_out = List.filled(points, List<Size>())
  for at, step in steps { ways_out[step.from].push(at) }

  ways_out
}

fn positions_in(register: Register) -> Map<Id, Size> {
  claim if register.is_sound() { has_positions(register, result) }

  var positions = Map<Id, Size>()
  for at, barrier in register.barriers { positions[barrier.id] = at }
  positions
}

fn into(register: Register, section: Id) -> Point {
  claim is_way_in(register, result, section)

  register.sections.find_where(it => it.id == section) else panic("a register has no loose ends")
}

fn through(register: Register, section: Id) -> Point {
  claim is_way_through(register, result, section)

  register.sections.size + into(register, section)
}

fn hurdles_at(register: Register, setup: Setup, spot: Spot) -> List<Hurdle> {
  claim are_hurdles_at(register, setup, spot, result)

  var hurdles = List<Hurdle>()
  for at, barrier in register.barriers {
    if barrier.spot == spot and barrier.affects(setup) {
      hurdles.push(Hurdle { barrier: at, places: places_for(register, barrier.id) })
    }
  }

  hurdles
}

fn places_for(register: Register, barrier: Id) -> List<Point> {
  claim are_places_for(register, barrier, result)

  ids = register.workarounds.filter(it => it.barrier == barrier).map(it => it.setting)
  settings = register.settings.filter(it => ids.has(it.id))
  prove every it in settings {
    every id in it.places { helps_with(register, id, barrier) }
  }

  places = Set.of(settings.flat_map(it => it.places)).keys()
  prove every id: Id {
    places.has(id) == any it in settings { it.places.has(id) }
  }

  places.map(place => through(register, place))
}

// For each of the register's barriers, whether it's one of these.
pub fn Course.flags(self, barriers: [Id]) -> List<Bool> {
  claim every at: Int {
    is_set(result, at) == any id in barriers { @barrier_positions.get(id) == at }
  }

  var flags = List.filled(@barrier_positions.size, false)
  for id in barriers {
    if @barrier_positions.get(id) is some(at) { flags[at] = true }
  }

  flags
}

// How far a player has got. `waiting` has the steps that lead from there to a point that they
// haven't reached.
pub data Run { reached: List<Bool>, waiting: List<Size> }

pub fn Hurdle.stops(self, is_fixed: [Bool], reached: [Bool]) -> Bool {
  claim result
    == not (is_set(is_fixed, @barrier) or any place in @places { is_set(reached, place) })

  not is_fixed[@barrier] and not @places.any(place => reached[place])
}

pub fn Course.play(self, is_fixed: [Bool]) -> Run {
  claim if has_ways_out(@steps, @ways_out) {
    is_earned(self, is_fixed, result.reached) and is_closed(self, is_fixed, result.reached)
  }

  var run = Run { reached: List.filled(@ways_out.size, false), waiting: [] }
  if @start is some(start) {
    run.reached[start] = true
    run.waiting.extend(@ways_out[start])
  }

  @play_on(is_fixed, edit run)
  run
}

// Goes as far as it can. A run can be taken up again once more barriers are fixed.
pub fn Course.play_on(self, is_fixed: [Bool], edit run: Run) {
  claim if is_fair(self, is_fixed, old run) {
    is_earned(self, is_fixed, run.reached) and is_closed(self, is_fixed, run.reached)
  }

  // A new setting can open a step that was shut, so this goes round until nothing is added.
  loop {
    invariant if is_fair(self, is_fixed, old run) { is_fair(self, is_fixed, run) }

    if not @take_steps(is_fixed, edit run) { return }
  }
}

// Tries each waiting step once, and those that they lead to. Returns whether any was taken.
fn Course.take_steps(self, is_fixed: [Bool], edit run: Run) -> Bool {
  spec was_fair = is_fair(self, is_fixed, old run)
  claim if was_fair { is_fair(self, is_fixed, run) }
  claim if was_fair and not result { is_closed(self, is_fixed, run.reached) }

  var has_grown = false, shut = List<Size>()
  while run.waiting.pop() is some(at) {
    // Nothing is ever added that the points before it don't justify.
    invariant if was_fair { is_earned(self, is_fixed, run.reached) }
    invariant if was_fair {
      leave_from(self, run.reached, run.waiting) and leave_from(self, run.reached, shut)
    }

    invariant if was_fair {
      every place, it in @steps {
        if is_set(run.reached, it.from) {
          is_set(run.reached, it.to) or run.waiting.has(place) or shut.has(place)
        }
      }
    }

    invariant has_grown or every it in shut {
      it < @steps.size and not is_clear(@steps[it].hurdles, is_fixed, run.reached)
    }

    step = @steps[at]
    if run.reached[step.to] { continue }
    if step.hurdles.any(it => it.stops(is_fixed, run.reached)) {
      shut.push(at)
    } else {
      run.reached[step.to] = true
      for next in @ways_out[step.to] { run.waiting.push(next) }
      has_grown = true
    }
  }

  run.waiting = shut
  has_grown
}

pub fn Course.is_finished(self, run: Run) -> Bool { @endings.any(point => run.reached[point]) }

fn Course.finishes(self, is_fixed: [Bool]) -> Bool {
  claim every register: Register {
    every setup: Setup {
      every fixes: List<Id> {
        if @is_of(register, setup) and are_flags(register, fixes, is_fixed) {
          result == lets_finish(register, setup, fixes)
        }
      }
    }
  }

  run = @play(is_fixed)
  prove every register: Register {
    every setup: Setup {
      every fixes: List<Id> {
        if @is_of(register, setup) and are_flags(register, fixes, is_fixed) {
          lets_finish(register, setup, fixes) == not has_no_ending(self, run.reached)
        }
      }
    }
  } by {
    run_decides(register, setup, self, fixes, is_fixed, run.reached)
  }

  @is_finished(run)
}

// Whether the known barriers would leave a route to an ending open, if these were fixed.
pub fn Course.finishes_with(self, fixes: [Id]) -> Bool {
  claim every register: Register {
    every setup: Setup {
      if @is_of(register, setup) { result == lets_finish(register, setup, fixes) }
    }
  }

  @finishes(@flags(fixes))
}

// Each of these fixes for which all the others aren't enough.
pub fn Course.needed_of(self, fixes: [Id]) -> List<Id> {
  claim every register: Register {
    every setup: Setup {
      every id: Id {
        if @is_of(register, setup) {
          result.has(id) == (fixes.has(id) and not lets_finish(register, setup, without(fixes, id)))
        }
      }
    }
  }

  var is_fixed = @flags(fixes), needed = List<Id>()
  for at, fix in fixes {
    invariant every register: Register {
      if has_positions(register, @barrier_positions) { are_flags(register, fixes, is_fixed) }
    }

    invariant every register: Register {
      every setup: Setup {
        every id: Id {
          if @is_of(register, setup) {
            needed.has(id)
              == (fixes[..at].has(id) and not lets_finish(register, setup, without(fixes, id)))
          }
        }
      }
    }

    position = @barrier_positions[fix]
    is_fixed[position] = false
    prove every register: Register {
      if has_positions(register, @barrier_positions) {
        are_flags(register, without(fixes, fix), is_fixed)
      }
    }

    if not @finishes(is_fixed) { needed.push(fix) }
    is_fixed[position] = true
  }

  needed
}

// The positions of the barriers that Trace lists under "Stopped by", once a run has gone as far as
// it can.
pub fn Course.stopping(self, is_fixed: [Bool], run: Run) -> List<Size> {
  run.waiting.flat_map(
    at => @steps[at].hurdles.filter(it => it.stops(is_fixed, run.reached)).map(it => it.barrier)
  )
}
