// What each barrier and each connection comes to for one setup, once its progress is known.
import ./meaning { can_switch_on, is_in_the_way }
import ./progress { Progress }
import ./register { Barrier, Id, Link, Register, Setup, Workaround }
import ./trace { arrives_at, is_available, is_open }

pub type Effect =
  | fixed
  | harmless
  | worked_around(setting: Id)
  // A setting gets around it, but the way to that setting hasn't been tested.
  | maybe_worked_around(setting: Id)
  | in_the_way

pub fn effect_of(register: Register, setup: Setup, progress: Progress, barrier: Barrier) -> Effect {
  claim if result is :worked_around(setting) {
    register.workarounds.has(Workaround { setting, barrier: barrier.id })
      and can_switch_on(register, progress.sure, setting)
  }

  claim (result is :in_the_way | :maybe_worked_around(_))
    == is_in_the_way(register, setup, progress.sure, barrier)

  if barrier.is_fixed { return :fixed }
  if not barrier.affects(setup) { return :harmless }
  if setting_within(register, progress.sure, barrier.id) is some(id) { return :worked_around(id) }
  if setting_within(register, progress.hoped, barrier.id) is some(id) {
    return :maybe_worked_around(id)
  }

  :in_the_way
}

fn setting_within(register: Register, passed: [Id], barrier: Id) -> Id? {
  register.workarounds.first_where(
    it => it.barrier == barrier and is_available(register, passed, it.setting)
  )?.setting
}

// Whether the player gets as far as this barrier, if the untested sections turn out well.
pub fn is_met(register: Register, setup: Setup, progress: Progress, barrier: Barrier) -> Bool {
  match barrier.spot {
    :inside(section) => arrives_at(register, setup, progress.hoped, section)
    :along(link) => progress.hoped.has(link.from)
  }
}

pub type Crossing = open | unconfirmed | barred | not_reached

pub fn crossing_of(register: Register, setup: Setup, progress: Progress, link: Link) -> Crossing {
  if not progress.hoped.has(link.from) {
    :not_reached
  } else if not is_open(register, setup, progress.hoped, :along(link)) {
    :barred
  } else if progress.sure.has(link.from) and is_open(register, setup, progress.sure, :along(link)) {
    :open
  } else {
    :unconfirmed
  }
}
