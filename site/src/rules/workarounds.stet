// Which settings the page may name as getting around a barrier. Being in reach isn't enough: once
// one setting has opened the way, others behind the barrier come within reach, and are no help.
import ./effects { effect_of }
import ./lemmas { detours_are_within, first_setting_comes_before, trace_has_every_play }
import ./meaning {
  Trust, can_pass, can_pass_avoiding, is_detour, is_exhausted, is_full_trace, is_playable,
  is_reached_before, is_worked_around,
}
import ./progress { Progress }
import ./register { Barrier, Id, Register, Setting, Setup, Spot, Workaround }
import ./trace { trace }
import ./traced { Traced }

part proofs/workarounds

spec fn is_setting_for(register: Register, barrier: Barrier, setting: Setting) -> Bool {
  register.settings.has(setting)
    and register.workarounds.has(Workaround { setting: setting.id, barrier: barrier.id })
}

// The first setting that gets this setup around the barrier, with just the places where it can be
// switched on in time. It goes by tested sections alone, if those are enough.
pub fn way_around(
  register: Register,
  setup: Setup,
  progress: Progress,
  barrier: Barrier,
) -> Setting? {
  spec is_traced = is_full_trace(register, setup, :tested_only, progress.sure)
    and is_full_trace(register, setup, :untested_too, progress.hoped)
  spec is_sure = is_worked_around(register, progress.sure, barrier.id)
  spec trust = if is_sure { Trust.tested_only } else { Trust.untested_too }

  claim if is_traced and register.barriers.has(barrier) {
    (result is not none)
      == (barrier.affects(setup)
        and (is_sure or is_worked_around(register, progress.hoped, barrier.id)))
  }

  claim if is_traced and result is some(way) {
    way.places.size > 0 and any setting in register.settings {
      is_setting_for(register, barrier, setting)
        and (way.id, way.name) == (setting.id, setting.name)
        and every place: Id {
          way.places.has(place)
            == (setting.places.has(place)
              and is_reached_before(register, setup, trust, barrier.spot, place))
        }
    }
  }

  places = match effect_of(register, setup, progress, barrier) {
    :worked_around => places_before(register, setup, :tested_only, progress.sure, barrier)
    :maybe_worked_around => places_before(register, setup, :untested_too, progress.hoped, barrier)
    else => return none
  }

  spec passed = if is_sure { progress.sure } else { progress.hoped }
  proof if is_traced and register.barriers.has(barrier) {
    first_setting_comes_before(register, setup, trust, barrier, passed)
  }

  settings = register.settings_for(barrier.id)
  setting = try settings.first_where(it => it.places.any(place => places.has(place)))
  prove is_setting_for(register, barrier, setting)
  in_time = setting.places.filter(place => places.has(place))
  prove if is_traced {
    every place: Id {
      in_time.has(place)
        == (setting.places.has(place)
          and is_reached_before(register, setup, trust, barrier.spot, place))
    }
  }

  Setting { ..setting, places: in_time }
}

spec fn are_traced(register: Register, traces: [Traced]) -> Bool {
  every it in traces {
    is_full_trace(register, it.setup, :untested_too, it.progress.hoped)
  }
}

spec fn serves_all(
  register: Register,
  traces: [Traced],
  barrier: Barrier,
  setting: Setting,
) -> Bool {
  is_setting_for(register, barrier, setting) and every it in traces {
    any place in setting.places {
      is_reached_before(register, it.setup, :untested_too, barrier.spot, place)
    }
  }
}

// The settings that get every one of these setups around the barrier, if the untested sections turn
// out well.
pub fn shared_settings(register: Register, traces: [Traced], barrier: Barrier) -> List<Setting> {
  claim if are_traced(register, traces) {
    every setting: Setting {
      result.has(setting) == serves_all(register, traces, barrier, setting)
    }
  }

  var settings = register.settings_for(barrier.id)
  for at, traced in traces {
    invariant if are_traced(register, traces) {
      every setting: Setting {
        settings.has(setting) == serves_all(register, traces[..at], barrier, setting)
      }
    }

    Traced { setup, progress } = traced

    // One early place is enough for each setting, whatever the others are.
    early = up_to(progress.hoped, barrier.spot)
    proof early_part_is_a_detour(
      register, setup, :untested_too, barrier.spot, progress.hoped, early,
    )
    if settings.all(it => it.places.any(place => early.has(place))) { continue }

    places = places_before(register, setup, :untested_too, progress.hoped, barrier)
    settings.retain(it => it.places.any(place => places.has(place)))
  }

  settings
}

// Where one of the barrier's settings can be switched on before getting past it. `passed` is the
// setup's trace.
fn places_before(
  register: Register,
  setup: Setup,
  trust: Trust,
  passed: [Id],
  barrier: Barrier,
) -> List<Id> {
  claim if is_full_trace(register, setup, trust, passed) {
    every setting in register.settings {
      if is_setting_for(register, barrier, setting) {
        every place in setting.places {
          result.has(place) == is_reached_before(register, setup, trust, barrier.spot, place)
        }
      }
    }
  }

  proof detours_are_within(register, setup, trust, barrier.spot, passed)
  places = register.settings_for(barrier.id)
    .flat_map(setting => setting.places.filter(place => passed.has(place)))
  prove every setting in register.settings {
    if is_setting_for(register, barrier, setting) {
      every place in setting.places { places.has(place) == passed.has(place) }
    }
  }

  // Menus usually come first, and there's then no need to trace the game again.
  early = up_to(passed, barrier.spot)
  proof early_part_is_a_detour(register, setup, trust, barrier.spot, passed, early)
  if places.all(place => early.has(place)) { return places }

  closed = closed_at(register, barrier.spot)
  detour = trace(closed, setup, trust)
  proof closed_trace_has_the_detours(register, setup, trust, barrier.spot, closed, detour)
  places.filter(place => detour.has(place))
}

// The part of a trace that comes before it gets past this spot. It's built by pushing, since a
// slice or a truncated copy made the page's JavaScript search every list of ids more slowly.
fn up_to(passed: [Id], spot: Spot) -> List<Id> {
  claim result.size <= passed.size
    and result == passed[..result.size]
    and not result.has(beyond(spot))

  var early = List<Id>()
  for id in passed {
    if id == beyond(spot) { break }
    early.push(id)
  }

  early
}

// The section that a player gets through by getting past this spot.
fn beyond(spot: Spot) -> Id {
  match spot {
    :inside(id) => id
    :along(link) => link.to
  }
}

// The game with no way into this spot.
fn closed_at(register: Register, spot: Spot) -> Register {
  claim is_closed_at(register, spot, result)

  Register {
    ..register,
    start: if spot is :inside(id) and register.start == id { none } else { register.start },
    links: register.links.filter(link => spot != :along(link) and spot != :inside(link.to)),
  }
}
