// The three rules of the brief, each worded as the harm that it rules out. They're proved, for any
// register, of `assess` and of the other functions by which the page reports on a trace.
import ./effects { crossing_of }
import ./findings { findings_for }
import ./meaning { Trust, can_pass, has_ending, is_clear, is_exhausted, is_playable }
import ./progress { Standing, assess, stands_as }
import ./register { Barrier, Id, Link, Register, Setup, Spot }

// An untested section is never reported as passable.
pub proof fn untested_is_never_passable(register: Register, setup: Setup) {
  claim if assess(register, setup) returns progress {
    every at, section in register.sections {
      setup.tested.has(section.id) or progress.standings[at] is not :passable
    }
  }
}

// The map and the grid look up a section by its id, and find how that very section stands.
pub proof fn map_shows_each_standing(register: Register, setup: Setup, section: Id) {
  claim if assess(register, setup) returns progress {
    match progress.standing(register, section) {
      some(standing) => register.has_section(section)
        and stands_as(register, setup, progress, section, standing)
        and (standing is not :passable or setup.tested.has(section))
      none => not register.has_section(section)
    }
  }
}

// "7 of 13 passable" counts the sections that stand like that, so never one that's untested.
pub proof fn counts_are_of_sections(register: Register, setup: Setup, standing: Standing) {
  claim if assess(register, setup) returns progress {
    progress.count(standing)
      == register.sections.count(it => stands_as(register, setup, progress, it.id, standing))
  }

  claim if assess(register, setup) returns progress {
    progress.count(:passable) <= register.sections.count(it => setup.tested.has(it.id))
  }
}

// A connection is drawn as open only if the section that it leaves was tested, and each barrier on
// it has a setting in a section that was tested and can be got through.
pub proof fn open_connection_can_be_crossed(register: Register, setup: Setup, link: Link) {
  claim if assess(register, setup) returns progress
      and crossing_of(register, setup, progress, link) is :open {
    setup.tested.has(link.from)
      and progress.sure.has(link.from)
      and every barrier in register.barriers {
        if barrier.spot == :along(link)
            and not barrier.is_fixed
            and setup.limits.has(barrier.demand) {
          any workaround in register.workarounds {
            workaround.barrier == barrier.id and any setting in register.settings {
              setting.id == workaround.setting and any place in setting.places {
                setup.tested.has(place) and progress.sure.has(place)
              }
            }
          }
        }
      }
  }
}

// Each settings menu is listed with its own standing, so an untested one never as passable.
pub proof fn menus_show_their_standings(register: Register, setup: Setup) {
  claim if assess(register, setup) returns progress
      and findings_for(register, setup, progress) returns findings {
    every (menu, standing) in findings.menus {
      stands_as(register, setup, progress, menu.id, standing)
        and (standing is not :passable or setup.tested.has(menu.id))
    }
  }
}

// If a section is passable in spite of a barrier, then a setting gets around that barrier, and is
// switched on in a section that the player gets through first.
pub proof fn workaround_is_reached_first(register: Register, setup: Setup, barrier: Barrier) {
  require register.barriers.has(barrier)
    and not barrier.is_fixed
    and setup.limits.has(barrier.demand)

  claim if assess(register, setup) returns progress {
    every at, section in progress.sure {
      if barrier.spot == :inside(section) {
        any workaround in register.workarounds {
          workaround.barrier == barrier.id
            and (any setting in register.settings {
              setting.id == workaround.setting
                and (any place in setting.places { progress.sure[..at].has(place) })
            })
        }
      }
    }
  }
}

// Connections lead along these sections from the start to an ending.
spec fn is_route(register: Register, route: [Id]) -> Bool {
  route.size > 0
    and register.start == route[0]
    and (every at in 1..route.size {
      register.links.has(Link { from: route[at - 1], to: route[at] })
    })
    and (any section in register.sections {
      section.kind is :ending and section.id == route[route.size - 1]
    })
}

// Nothing on the route stops a player who has the settings that are in `passed`.
spec fn is_clear_route(register: Register, setup: Setup, passed: [Id], route: [Id]) -> Bool {
  (every at in 0..route.size { is_clear(register, setup, passed, :inside(route[at])) })
    and (every at in 1..route.size {
      is_clear(register, setup, passed, :along(Link { from: route[at - 1], to: route[at] }))
    })
}

// If there's one route on which every barrier is fixed, harmless or worked around, the game isn't
// called impossible, whatever barriers are on other paths.
pub proof fn optional_barrier_never_ends_the_game(register: Register, setup: Setup, route: [Id]) {
  require is_route(register, route)

  claim if assess(register, setup) returns progress {
    if is_clear_route(register, setup, progress.hoped, route) {
      progress.verdict is :finishable | :unconfirmed
    }
  } by {
    if assess(register, setup) returns progress
        and is_clear_route(register, setup, progress.hoped, route) {
      route_is_followed(register, setup, :untested_too, progress.hoped, route)
    }
  }
}

// If that route has been tested too, the game is reported as finishable.
pub proof fn tested_clear_route_finishes(register: Register, setup: Setup, route: [Id]) {
  require is_route(register, route) and (every section in route { setup.tested.has(section) })

  claim if assess(register, setup) returns progress {
    if is_clear_route(register, setup, progress.sure, route) { progress.verdict is :finishable }
  } by {
    if assess(register, setup) returns progress
        and is_clear_route(register, setup, progress.sure, route) {
      route_is_followed(register, setup, :tested_only, progress.sure, route)
    }
  }
}

proof fn route_is_followed(
  register: Register,
  setup: Setup,
  trust: Trust,
  passed: [Id],
  route: [Id],
) {
  require is_route(register, route) and is_clear_route(register, setup, passed, route)
  require is_exhausted(register, setup, trust, passed)
  require trust is :untested_too or (every section in route { setup.tested.has(section) })

  claim has_ending(register, passed)
}
