// What each barrier and each connection comes to for one setup, once its progress is known.
import ./meaning { can_enter, is_clear, is_in_the_way }
import ./progress { Progress }
import ./register { Barrier, Link, Register, Setup }
import ./trace { arrives_at, is_open, stops }

pub type Effect =
  | fixed
  | harmless
  | worked_around
  // A setting gets around it, but the way to that setting hasn't been tested.
  | maybe_worked_around
  | in_the_way

pub fn effect_of(register: Register, setup: Setup, progress: Progress, barrier: Barrier) -> Effect {
  claim (result is :fixed) == barrier.is_fixed
  claim (result is :harmless) == (not barrier.is_fixed and not setup.limits.has(barrier.demand))
  claim (result is :in_the_way | :maybe_worked_around)
    == is_in_the_way(register, setup, progress.sure, barrier)
  claim (result is :in_the_way)
    == (is_in_the_way(register, setup, progress.sure, barrier)
      and is_in_the_way(register, setup, progress.hoped, barrier))

  if barrier.is_fixed { return :fixed }
  if not barrier.affects(setup) { return :harmless }
  if not stops(register, setup, progress.sure, barrier) { return :worked_around }
  if not stops(register, setup, progress.hoped, barrier) { return :maybe_worked_around }
  :in_the_way
}

// Whether the player gets as far as this barrier, if the untested sections turn out well.
pub fn is_met(register: Register, setup: Setup, progress: Progress, barrier: Barrier) -> Bool {
  claim if barrier.spot is :inside(id) { result == can_enter(register, setup, progress.hoped, id) }
  claim if barrier.spot is :along(link) { result == progress.hoped.has(link.from) }

  match barrier.spot {
    :inside(section) => arrives_at(register, setup, progress.hoped, section)
    :along(link) => progress.hoped.has(link.from)
  }
}

pub type Crossing = open | unconfirmed | barred | not_reached

pub fn crossing_of(register: Register, setup: Setup, progress: Progress, link: Link) -> Crossing {
  spec is_reached = progress.hoped.has(link.from)
  spec is_hoped = is_reached and is_clear(register, setup, progress.hoped, :along(link))
  spec is_sure =
    progress.sure.has(link.from) and is_clear(register, setup, progress.sure, :along(link))
  claim match result {
    :open => is_hoped and is_sure
    :unconfirmed => is_hoped and not is_sure
    :barred => is_reached and not is_hoped
    :not_reached => not is_reached
  }

  if not progress.hoped.has(link.from) {
    :not_reached
  } else if not is_open(register, setup, progress.hoped, :along(link)) {
    :barred
  } else if progress.sure.has(link.from) and is_open(register, setup, progress.sure, :along(link)) {
    :open
  } else {
    :unconfirmed
  }
}
