// What it means for a player to get through a section. These definitions never run. They're what
// the code in trace.stet is proved to follow, so they have to stay apart from it.
//
// `passed` is always the sections that the player has got through so far. Settings stay on, and a
// player can always begin again, so nothing that has been passed is ever lost.
import ./register { Barrier, Id, Link, Register, Setup, Spot }

// Whether a trace goes only through sections that were tested, or hopes for the best of the rest.
pub type Trust = tested_only | untested_too

pub spec fn can_switch_on(register: Register, passed: [Id], id: Id) -> Bool {
  any setting in register.settings {
    setting.id == id and (any place in setting.places { passed.has(place) })
  }
}

pub spec fn is_worked_around(register: Register, passed: [Id], barrier: Id) -> Bool {
  any workaround in register.workarounds {
    workaround.barrier == barrier and can_switch_on(register, passed, workaround.setting)
  }
}

pub spec fn is_in_the_way(
  register: Register,
  setup: Setup,
  passed: [Id],
  barrier: Barrier,
) -> Bool {
  not barrier.is_fixed
    and setup.limits.has(barrier.demand)
    and not is_worked_around(register, passed, barrier.id)
}

pub spec fn is_clear(register: Register, setup: Setup, passed: [Id], spot: Spot) -> Bool {
  every barrier in register.barriers {
    barrier.spot != spot or not is_in_the_way(register, setup, passed, barrier)
  }
}

pub spec fn can_enter(register: Register, setup: Setup, passed: [Id], section: Id) -> Bool {
  register.start == section
    or (any link in register.links {
      link.to == section
        and passed.has(link.from)
        and is_clear(register, setup, passed, :along(link))
    })
}

pub spec fn can_pass(
  register: Register,
  setup: Setup,
  trust: Trust,
  passed: [Id],
  section: Id,
) -> Bool {
  (trust is :untested_too or setup.tested.has(section))
    and can_enter(register, setup, passed, section)
    and is_clear(register, setup, passed, :inside(section))
}

// The sections can be played in this order. Each relies only on those before it, so a setting
// can't open the way to itself.
pub spec fn is_playable(register: Register, setup: Setup, trust: Trust, order: [Id]) -> Bool {
  every at in 0..order.size { can_pass(register, setup, trust, order[..at], order[at]) }
}

// There's nothing more that the player could get through.
pub spec fn is_exhausted(register: Register, setup: Setup, trust: Trust, passed: [Id]) -> Bool {
  every section: Id {
    passed.has(section) or not can_pass(register, setup, trust, passed, section)
  }
}

// These are all the sections that the player can get through, and no others.
pub spec fn is_full_trace(register: Register, setup: Setup, trust: Trust, passed: [Id]) -> Bool {
  is_playable(register, setup, trust, passed) and is_exhausted(register, setup, trust, passed)
}

// Some way of playing gets through the section.
pub spec fn can_be_played(register: Register, setup: Setup, trust: Trust, section: Id) -> Bool {
  any order: List<Id> {
    is_playable(register, setup, trust, order) and order.has(section)
  }
}

// The player can get through the section, and never meets what's at `avoided` in doing so.
pub spec fn can_pass_avoiding(
  register: Register,
  setup: Setup,
  trust: Trust,
  avoided: Spot,
  passed: [Id],
  section: Id,
) -> Bool {
  can_pass(register, setup, trust, passed, section)
    and avoided != :inside(section)
    and (register.start == section or any link in register.links {
      link.to == section
        and avoided != :along(link)
        and passed.has(link.from)
        and is_clear(register, setup, passed, :along(link))
    })
}

pub spec fn is_detour(
  register: Register,
  setup: Setup,
  trust: Trust,
  avoided: Spot,
  order: [Id],
) -> Bool {
  every at in 0..order.size {
    can_pass_avoiding(register, setup, trust, avoided, order[..at], order[at])
  }
}

// The player can get through `place` without first getting past what's at `spot`.
pub spec fn is_reached_before(
  register: Register,
  setup: Setup,
  trust: Trust,
  spot: Spot,
  place: Id,
) -> Bool {
  any order: List<Id> {
    is_detour(register, setup, trust, spot, order) and order.has(place)
  }
}

pub spec fn has_ending(register: Register, sections: [Id]) -> Bool {
  any section in register.sections { section.kind is :ending and sections.has(section.id) }
}

// Connections lead along these sections from the start, whatever barriers are on the way.
pub spec fn is_path(register: Register, path: [Id]) -> Bool {
  path.size > 0
    and register.start == path[0]
    and (every at in 1..path.size {
      register.links.has(Link { from: path[at - 1], to: path[at] })
    })
}

pub spec fn is_connected(register: Register, section: Id) -> Bool {
  any path: List<Id> { is_path(register, path) and path[path.size - 1] == section }
}

pub spec fn has_route(register: Register) -> Bool {
  any section in register.sections {
    section.kind is :ending and is_connected(register, section.id)
  }
}
