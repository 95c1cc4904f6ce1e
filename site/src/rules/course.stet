// The game as one setup meets it, in a form that's quick to play again and again. Planning asks
// thousands of times whether some fixes would be enough, and `trace` is too slow for that.
import ./register { Barrier, Id, Register, Setup, Spot }

// Each section has two points: a player gets into it, and then gets through it.
pub type Point = Size

// `barrier` is a position in the register. Any of `places` has a setting that gets around it.
pub data Hurdle { barrier: Size, places: List<Point> }

// A way through a section, or along a connection.
pub data Step { from: Point, to: Point, hurdles: List<Hurdle> }

// `ways_out` has, for each point, the positions of the steps that leave it.
pub data Course {
  start: Point?,
  endings: List<Point>,
  steps: List<Step>,
  ways_out: List<List<Size>>,
  barrier_positions: Map<Id, Size>,
}

pub fn Course.new(register: Register, setup: Setup) -> Course {
  affecting = register.barriers.filter(it => it.affects(setup))
  insides = register.sections.map(section => Step {
    from: into(register, section.id),
    to: through(register, section.id),
    hurdles: hurdles_at(register, affecting, :inside(section.id)),
  })

  crossings = register.links.map(link => Step {
    from: through(register, link.from),
    to: into(register, link.to),
    hurdles: hurdles_at(register, affecting, :along(link)),
  })

  steps = insides + crossings
  var ways_out = List.filled(2 * register.sections.size, List<Size>())
  for at, step in steps { ways_out[step.from].push(at) }
  var barrier_positions = Map<Id, Size>()
  for at, barrier in register.barriers { barrier_positions[barrier.id] = at }

  Course {
    start: register.start.map(id => into(register, id)),
    endings: register.sections.filter(it => it.kind is :ending).map(it => through(register, it.id)),
    steps,
    ways_out,
    barrier_positions,
  }
}

fn into(register: Register, section: Id) -> Point {
  register.sections.find_where(it => it.id == section) else panic("a register has no loose ends")
}

fn through(register: Register, section: Id) -> Point {
  register.sections.size + into(register, section)
}

fn hurdles_at(register: Register, affecting: [Barrier], spot: Spot) -> List<Hurdle> {
  affecting.filter(it => it.spot == spot).map(barrier => Hurdle {
    barrier: register.barriers.find_where(it => it.id == barrier.id)
      else panic("it's one of the register's"),
    places: places_for(register, barrier.id),
  })
}

fn places_for(register: Register, barrier: Id) -> List<Point> {
  ids = register.workarounds.filter(it => it.barrier == barrier).map(it => it.setting)
  places = register.settings.filter(it => ids.has(it.id)).flat_map(it => it.places)
  Set.of(places).keys().map(place => through(register, place))
}

// For each of the register's barriers, whether it's one of these.
pub fn Course.flags(self, barriers: [Id]) -> List<Bool> {
  var flags = List.filled(@barrier_positions.size, false)
  for id in barriers {
    if @barrier_positions.get(id) is some(at) { flags[at] = true }
  }

  flags
}

// How far a player has got. `waiting` has the steps that lead from there to a point that they
// haven't reached.
pub data Run { reached: List<Bool>, waiting: List<Size> }

pub fn Hurdle.stops(self, is_fixed: [Bool], reached: [Bool]) -> Bool {
  not is_fixed[@barrier] and not @places.any(place => reached[place])
}

pub fn Course.play(self, is_fixed: [Bool]) -> Run {
  var run = Run { reached: List.filled(@ways_out.size, false), waiting: [] }
  if @start is some(start) {
    run.reached[start] = true
    run.waiting.extend(@ways_out[start])
  }

  @play_on(is_fixed, edit run)
  run
}

// Goes as far as it can. A run can be taken up again once more barriers are fixed.
pub fn Course.play_on(self, is_fixed: [Bool], edit run: Run) {
  // A new setting can open a step that was shut, so this goes round until nothing is added.
  while @take_steps(is_fixed, edit run) {}
}

// Tries each waiting step once, and those that they lead to. Returns whether any was taken.
fn Course.take_steps(self, is_fixed: [Bool], edit run: Run) -> Bool {
  var has_grown = false, shut = List<Size>()
  while run.waiting.pop() is some(at) {
    step = @steps[at]
    if run.reached[step.to] { continue }
    if step.hurdles.any(it => it.stops(is_fixed, run.reached)) {
      shut.push(at)
    } else {
      run.reached[step.to] = true
      for next in @ways_out[step.to] { run.waiting.push(next) }
      has_grown = true
    }
  }

  run.waiting = shut
  has_grown
}

pub fn Course.is_finished(self, run: Run) -> Bool { @endings.any(point => run.reached[point]) }

// Whether no known barrier would close every route to an ending, if these were fixed.
pub fn Course.finishes_with(self, fixes: [Id]) -> Bool { @is_finished(@play(@flags(fixes))) }

// The positions of the barriers that Trace lists under "Stopped by", once a run has gone as far as
// it can.
pub fn Course.stopping(self, is_fixed: [Bool], run: Run) -> List<Size> {
  run.waiting.flat_map(
    at => @steps[at].hurdles.filter(it => it.stops(is_fixed, run.reached)).map(it => it.barrier)
  )
}
