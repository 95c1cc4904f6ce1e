// Small registers for the tests of the rules.
import random
import ./changes
import ./register {
  Barrier, Demand, Id, Kind, Link, Register, Section, Setting, Setup, Spot, Workaround,
}

// A game that starts at section 1 and has these connections. Its one setup, whose id is 1, can't
// hear and has tested every section.
pub fn game(links: [(Id, Id)], ending: Id) -> Register {
  ids = Set.of([1] + links.flat_map(((from, to)) => [from, to])).keys().sorted()
  Register {
    ..Register("Test"),
    start: 1,
    sections: ids.map(id => Section {
      id,
      name: "S{id}",
      kind: if id == ending { :ending } else { :play },
    }),
    links: links.map(((from, to)) => Link { from, to }),
    setups: [Setup { id: 1, name: "No sound", limits: [:hearing], tested: ids }],
  }
}

// The same with named sections, of which the last is the ending. Its setup is called Deaf.
pub fn named_game(names: [Text], links: [(Id, Id)]) -> Register {
  var register = game(links, names.size)
  for at, name in names { register.sections[at].name = name }
  register.setups[0].name = "Deaf"
  register
}

// The title leads to a hub, 2, which leads to and from each world, and also to a boss, which leads
// to the ending. The worlds are numbered from 3, and the boss and the ending come after them.
pub fn hub_game(worlds: Int) -> Register {
  boss = worlds + 3
  var links: List<(Id, Id)> = [(1, 2)]
  for world in 3..boss { links.extend([(2, world), (world, 2)]) }
  names = ["Title", "Hub"] + List.filled_by(worlds, at => "World {at + 1}") + ["Boss", "Ending"]
  named_game(names, links + [(2, boss), (boss, boss + 1)])
}

// The title leads to a row of this many sections, and each of those to each of as many more.
pub fn crossed_game(across: Int) -> Register {
  var links = List.filled_by(across, at => (1, at + 2))
  for from in 2..across + 2 {
    links += List.filled_by(across, at => (from, across + at + 2))
  }

  game(links, across + 2)
}

pub fn along(from: Id, to: Id) -> Spot { :along(Link { from, to }) }

pub fn add_barrier(edit register: Register, id: Id, spot: Spot, demand: Demand = :hearing) {
  changes.apply(edit register, :put_barrier(Barrier { id, name: "B{id}", spot, demand }, []))
}

// The setups keep their tests, as if they had played with this setting.
pub fn add_setting(edit register: Register, id: Id, places: [Id], barriers: [Id]) {
  setups = copy register.setups
  changes.apply(edit register, :put_setting(Setting { id, name: "W{id}", places }, barriers))
  register.setups = setups
}

pub fn wont_fix(edit register: Register, barrier: Id) {
  changes.apply(edit register, :set_wont_fix(barrier, true))
}

pub fn untest(edit register: Register, section: Id) {
  changes.apply(edit register, :set_tested(1, section, false))
}

// Generated steps use few ids, so that they often name the same thing.
pub type Place = Int where 1 <= it <= 6
pub type Few = Int where 1 <= it <= 3

pub type Step =
  | section(id: Place, kind: Kind, entries: List<Place>, exits: List<Place>, is_start: Bool)
  | barrier(id: Place, section: Place, is_on_exit: Bool, is_sound: Bool, settings: List<Few>)
  | setting(id: Few, place: Place, barriers: List<Place>)
  | setup(id: Few, is_deaf: Bool, is_one_handed: Bool)
  | duplicate(original: Few, id: Few, is_deaf: Bool, is_one_handed: Bool)
  | fix(barrier: Place, is_fixed: Bool)
  | wont_fix(barrier: Place, is_wont_fix: Bool)
  | set_tested(setup: Few, section: Place, is_tested: Bool)
  | remove_section(Place)
  | remove_barrier(Place)
  | remove_setting(Few)
  | remove_setup(Few)

// Takes the steps on a game that already has a fork, a side path, two barriers and a setting.
pub fn generated(steps: [Step]) -> Register {
  var register = game([(1, 2), (1, 3), (3, 4), (3, 5), (4, 6), (5, 6)], 6)
  add_barrier(edit register, 1, :inside(3))
  add_barrier(edit register, 2, along(4, 6))
  add_setting(edit register, 1, [2], [1])
  for step in steps {
    change = change_for(register, step)
    changes.apply(edit register, change)
  }

  register
}

pub fn change_for(register: Register, step: Step) -> changes.Change {
  match step {
    :section(id, kind, entries, exits, is_start) => {
      section = Section { id, name: "S{id}", kind }
      :put_section(section, ids(entries), ids(exits), is_start or register.start == id)
    }
    :barrier(id, section, is_on_exit, is_sound, settings) => {
      spot = if is_on_exit {
        along(section, register.exits(section).last() else 0)
      } else {
        Spot.inside(section)
      }

      demand = if is_sound { Demand.hearing } else { Demand.two_hands }
      :put_barrier(Barrier { id, name: "B{id}", spot, demand }, settings.map(it => Int(it)))
    }
    :setting(id, place, barriers) =>
      :put_setting(Setting { id, name: "W{id}", places: [place] }, ids(barriers))
    :setup(id, is_deaf, is_one_handed) => :put_setup(id, "P{id}", limits(is_deaf, is_one_handed))
    :duplicate(original, id, is_deaf, is_one_handed) =>
      :copy_setup(original, id, "P{id}", limits(is_deaf, is_one_handed))
    :fix(barrier, is_fixed) => :set_fixed(barrier, is_fixed)
    :wont_fix(barrier, is_wont_fix) => :set_wont_fix(barrier, is_wont_fix)
    :set_tested(setup, section, is_tested) => :set_tested(setup, section, is_tested)
    :remove_section(id) => :remove_section(id)
    :remove_barrier(id) => :remove_barrier(id)
    :remove_setting(id) => :remove_setting(id)
    :remove_setup(id) => :remove_setup(id)
  }
}

fn limits(is_deaf: Bool, is_one_handed: Bool) -> List<Demand> {
  Demand.all.filter(it => (it is :hearing and is_deaf) or (it is :two_hands and is_one_handed))
}

fn ids(places: [Place]) -> List<Id> { places.map(place => Int(place)) }

// Generated steps seldom give a barrier two settings, or a second setup any tests. These games are
// small and crowded, so that both are usual.
pub fn random_games(seed: u64) -> List<Register> {
  var rng = random.new(seed)
  List.filled_by(10, _ => random_game(edit rng))
}

fn random_game(edit rng: random.Rng) -> Register {
  places: List<Id> = [1, 2, 3, 4, 5, 6, 7]
  demands: List<Demand> = [:hearing, :two_hands, :sight]
  var register = Register { ..Register("Random"), start: 1 }
  for id in places {
    kind = if id > 1 and rng.below(4) == 0 { Kind.ending } else { Kind.play }
    register.sections.push(Section { id, name: "S{id}", kind })
    for from in places {
      if from != id and rng.below(if from < id { 2 } else { 8 }) == 0 {
        register.links.push(Link { from, to: id })
      }
    }
  }

  for id in 20..24 {
    somewhere = rng.sample(places, [0, 1, 1, 1, 1, 2, 2, 3][rng.below(8)])
    register.settings.push(Setting { id, name: "W{id}", places: somewhere })
  }

  spots = places.map(id => Spot.inside(id)) + register.links.map(link => Spot.along(link))
  for id in 10..20 {
    spot = if rng.below(2) == 0 {
      Spot.inside(places[1 + rng.below(6)])
    } else {
      spots[rng.below(spots.size)]
    }

    demand = demands[rng.below(3)]
    register.barriers.push(Barrier { id, name: "B{id}", spot, demand, is_fixed: rng.below(8) == 0 })
    for setting in 20..24 {
      if rng.below(3) == 0 {
        register.workarounds.push(Workaround { setting, barrier: id })
      }
    }
  }

  for id in 1..=3 {
    limits = demands.filter(it => it != demands[id - 1])
    tested = places.filter(_ => rng.below(6) > 0)
    register.setups.push(Setup { id, name: "P{id}", limits, tested })
  }

  rng.shuffle(edit register.sections)
  rng.shuffle(edit register.links)
  register
}
