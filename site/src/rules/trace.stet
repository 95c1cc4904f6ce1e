// Plays a game through with one setup, as far as it will go.
import ./meaning {
  Trust, can_enter, can_pass, can_switch_on, is_clear, is_exhausted, is_in_the_way, is_playable,
  is_worked_around,
}
import ./register { Barrier, Id, Link, Register, Setup, Spot }

// Returns every section that the setup can get through, in an order in which it could.
pub fn trace(register: Register, setup: Setup, trust: Trust) -> List<Id> {
  claim is_playable(register, setup, trust, result)
  claim is_exhausted(register, setup, trust, result)
  claim result.all_distinct(id => id)
  claim terminates

  var passed = List<Id>()
  start = register.start else return passed
  if not gets_through(register, setup, trust, passed, start) { return passed }
  passed.push(start)

  // A new setting can open a way that was shut, so this goes round until nothing is added.
  loop {
    // Nothing is ever added that the sections before it don't justify.
    invariant is_playable(register, setup, trust, passed)
    decreases links_left(register, passed)

    if not follow_links(register, setup, trust, edit passed) { return passed }
  }
}

spec fn links_left(register: Register, passed: [Id]) -> Int {
  register.links.count(link => not passed.has(link.to))
}

// Tries each connection once, and returns whether any led somewhere new.
fn follow_links(register: Register, setup: Setup, trust: Trust, edit passed: List<Id>) -> Bool {
  proved require is_playable(register, setup, trust, passed)
  claim is_playable(register, setup, trust, passed)
  claim if (old passed).all_distinct(id => id) { passed.all_distinct(id => id) }
  claim every id in old passed { passed.has(id) }
  claim if result {
    links_left(register, passed) < links_left(register, old passed)
  }

  claim result
    or every link in register.links { not leads_on(register, setup, trust, passed, link) }

  var has_grown = false
  for link in register.links {
    invariant if has_grown {
      any it in register.links { passed.has(it.to) and not (old passed).has(it.to) }
    }

    if leads_on(register, setup, trust, passed, link) {
      passed.push(link.to)
      has_grown = true
    }
  }

  has_grown
}

fn leads_on(register: Register, setup: Setup, trust: Trust, passed: [Id], link: Link) -> Bool {
  not passed.has(link.to)
    and passed.has(link.from)
    and is_open(register, setup, passed, :along(link))
    and gets_through(register, setup, trust, passed, link.to)
}

fn gets_through(register: Register, setup: Setup, trust: Trust, passed: [Id], section: Id) -> Bool {
  (trust is :untested_too or setup.tested.has(section))
    and is_open(register, setup, passed, :inside(section))
}

pub fn is_open(register: Register, setup: Setup, passed: [Id], spot: Spot) -> Bool {
  claim result == is_clear(register, setup, passed, spot)

  not register.barriers.any(
    barrier => barrier.spot == spot and stops(register, setup, passed, barrier)
  )
}

pub fn stops(register: Register, setup: Setup, passed: [Id], barrier: Barrier) -> Bool {
  claim result == is_in_the_way(register, setup, passed, barrier)

  barrier.affects(setup) and not has_setting(register, passed, barrier.id)
}

pub fn has_setting(register: Register, passed: [Id], barrier: Id) -> Bool {
  claim result == is_worked_around(register, passed, barrier)

  register.workarounds.any(
    it => it.barrier == barrier and is_available(register, passed, it.setting)
  )
}

pub fn is_available(register: Register, passed: [Id], setting: Id) -> Bool {
  claim result == can_switch_on(register, passed, setting)

  register.settings.any(it => it.id == setting and it.places.any(place => passed.has(place)))
}

pub fn arrives_at(register: Register, setup: Setup, passed: [Id], section: Id) -> Bool {
  claim result == can_enter(register, setup, passed, section)

  register.start == section or register.links.any(link => {
    link.to == section and passed.has(link.from) and is_open(register, setup, passed, :along(link))
  })
}
