// The three rules of the brief, each worded as the harm that it rules out, and proved of what
// `assess` reports for any register.
import ./meaning { Trust, can_pass, has_ending, is_clear, is_exhausted, is_playable }
import ./progress { assess }
import ./register { Barrier, Id, Link, Register, Setup, Spot }

// An untested section is never reported as passable.
pub proof fn untested_is_never_passable(register: Register, setup: Setup) {
  claim if assess(register, setup) returns progress {
    every at, section in register.sections {
      setup.tested.has(section.id) or progress.standings[at] is not :passable
    }
  }
}

// If a section is passable in spite of a barrier, then a setting gets around that barrier, and is
// switched on in a section that the player gets through first.
pub proof fn workaround_is_reached_first(register: Register, setup: Setup, barrier: Barrier) {
  require register.barriers.has(barrier)
    and not barrier.is_fixed
    and setup.limits.has(barrier.demand)

  claim if assess(register, setup) returns progress {
    every at, section in progress.sure {
      if barrier.spot == :inside(section) {
        any workaround in register.workarounds {
          workaround.barrier == barrier.id
            and (any setting in register.settings {
              setting.id == workaround.setting
                and (any place in setting.places { progress.sure[..at].has(place) })
            })
        }
      }
    }
  }
}

// Connections lead along these sections from the start to an ending.
spec fn is_route(register: Register, route: [Id]) -> Bool {
  route.size > 0
    and register.start == route[0]
    and (every at in 1..route.size {
      register.links.has(Link { from: route[at - 1], to: route[at] })
    })
    and (any section in register.sections {
      section.kind is :ending and section.id == route[route.size - 1]
    })
}

// Nothing on the route stops a player who has the settings that are in `passed`.
spec fn is_clear_route(register: Register, setup: Setup, passed: [Id], route: [Id]) -> Bool {
  (every at in 0..route.size { is_clear(register, setup, passed, :inside(route[at])) })
    and (every at in 1..route.size {
      is_clear(register, setup, passed, :along(Link { from: route[at - 1], to: route[at] }))
    })
}

// If there's one route on which every barrier is fixed, harmless or worked around, the game isn't
// called impossible, whatever barriers are on other paths.
pub proof fn optional_barrier_never_ends_the_game(register: Register, setup: Setup, route: [Id]) {
  require is_route(register, route)

  claim if assess(register, setup) returns progress {
    if is_clear_route(register, setup, progress.hoped, route) {
      progress.verdict is :finishable | :unconfirmed
    }
  } by {
    if assess(register, setup) returns progress
        and is_clear_route(register, setup, progress.hoped, route) {
      route_is_followed(register, setup, :untested_too, progress.hoped, route)
    }
  }
}

// If that route has been tested too, the game is reported as finishable.
pub proof fn tested_clear_route_finishes(register: Register, setup: Setup, route: [Id]) {
  require is_route(register, route) and (every section in route { setup.tested.has(section) })

  claim if assess(register, setup) returns progress {
    if is_clear_route(register, setup, progress.sure, route) { progress.verdict is :finishable }
  } by {
    if assess(register, setup) returns progress
        and is_clear_route(register, setup, progress.sure, route) {
      route_is_followed(register, setup, :tested_only, progress.sure, route)
    }
  }
}

proof fn route_is_followed(
  register: Register,
  setup: Setup,
  trust: Trust,
  passed: [Id],
  route: [Id],
) {
  require is_route(register, route) and is_clear_route(register, setup, passed, route)
  require is_exhausted(register, setup, trust, passed)
  require trust is :untested_too or (every section in route { setup.tested.has(section) })

  claim has_ending(register, passed)
}
