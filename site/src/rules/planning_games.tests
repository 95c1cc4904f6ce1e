// Games for the tests of plans. Unless one says otherwise, its one setup is Deaf and has tested
// every section, and each barrier demands hearing.
import random
import ./fixtures { game, named_game, random_games, wont_fix }
import ./register { Barrier, Demand, Id, Register, Setting, Setup, Spot, Workaround }

fn put_in(edit register: Register, section: Id, names: [Text], demand: Demand = :hearing) {
  for name in names {
    id = 1000 + register.barriers.size
    register.barriers.push(Barrier { id, name, spot: :inside(section), demand })
  }
}

fn numbered(name: Str, count: Int) -> List<Text> { List.filled_by(count, at => "{name} {at + 1}") }

fn add_captions(edit register: Register, place: Id, barriers: [Text]) {
  register.settings.push(Setting { id: 1, name: "Captions", places: [place] })
  for name in barriers {
    register.workarounds.push(Workaround { setting: 1, barrier: id_of(register, name) })
  }
}

pub fn id_of(register: Register, barrier: Str) -> Id {
  register.barriers.first_where(it => it.name == barrier)?.id else panic("no such barrier")
}

pub fn names_of(register: Register, barriers: [Id]) -> List<Text> {
  barriers.map(id => register.barrier(id)?.name else panic("no such barrier"))
}

pub fn marked(take register: Register, barriers: [Text]) -> Register {
  for name in barriers { wont_fix(edit register, id_of(register, name)) }
  register
}

pub fn minigame_game() -> Register {
  var register = named_game(["Title", "Minigame", "Boss", "End"], [(1, 2), (1, 3), (3, 4)])
  put_in(edit register, 3, ["Roar", "Chant"])
  put_in(edit register, 2, ["Rhythm"])
  register
}

pub fn tower_game() -> Register {
  var register =
    named_game(["Title", "Options menu", "Cave", "Tower", "End"], [(1, 2), (1, 3), (3, 4), (4, 5)])
  put_in(edit register, 2, ["Beep"])
  put_in(edit register, 3, ["Echo", "Drip"])
  put_in(edit register, 4, ["Bell", "Horn"])
  add_captions(edit register, 2, ["Echo", "Drip", "Bell"])
  register
}

pub fn ferry_game() -> Register {
  var register = named_game(
    ["Title", "Bridge", "Tunnel", "Ferry", "End"],
    [(1, 2), (1, 3), (1, 4), (2, 5), (3, 5), (4, 5)],
  )
  put_in(edit register, 2, numbered("Bridge sound", 2))
  put_in(edit register, 2, numbered("Bridge grip", 3), demand: :two_hands)
  put_in(edit register, 3, numbered("Tunnel sound", 3))
  put_in(edit register, 3, numbered("Tunnel grip", 2), demand: :two_hands)
  put_in(edit register, 4, numbered("Oar", 3), demand: :mashing)
  deaf = Setup { ..register.setups[0], limits: [:hearing, :mashing] }
  register.setups = [
    deaf,
    Setup { ..deaf, id: 2, name: "One-handed", limits: [:two_hands, :mashing] },
  ]
  register
}

pub fn pause_game() -> Register {
  var register = named_game(["Title", "Cave", "Pause menu", "End"], [(1, 2), (2, 3), (2, 4)])
  put_in(edit register, 2, ["Echo", "Drip"])
  put_in(edit register, 3, ["Beep"])
  add_captions(edit register, 3, ["Echo", "Drip"])
  register
}

// Each stage is a choice of two roads. The low ones have more barriers, but a setting for most.
pub fn roads_game(stages: Int) -> Register {
  var names: List<Text> = ["Title", "Options menu"], links: List<(Id, Id)> = [(1, 2)]
  for stage in 1..=stages {
    (from, high) = (if stage == 1 { 1 } else { names.size }, names.size + 1)
    names.extend(["High road {stage}", "Low road {stage}", "Camp {stage}"])
    links.extend([(from, high), (from, high + 1), (high, high + 2), (high + 1, high + 2)])
  }

  var register = named_game(names, links), captioned = List<Text>()
  put_in(edit register, 2, numbered("Beep", 3))
  for stage in 1..=stages {
    put_in(edit register, 3 * stage, numbered("Wind {stage}", 2))
    put_in(edit register, 3 * stage + 1, numbered("Drip {stage}", 4))
    captioned.extend(numbered("Drip {stage}", 3))
  }

  add_captions(edit register, 2, captioned)
  register.setups = List.filled_by(10, at => Setup { ..register.setups[0], id: at, name: "P{at}" })
  register
}

// Small random games in which most setups can't finish, and a few barriers are marked.
pub fn blocked_games(seed: u64) -> List<Register> {
  var rng = random.new(seed), games = random_games(seed)
  for edit register in games {
    for edit section in register.sections {
      section.kind = if section.id == 7 or (section.id == 6 and rng.below(4) == 0) {
        :ending
      } else {
        :play
      }
    }

    register.links.retain(
      link => link.to - link.from <= 3 or register.barriers.any(it => it.spot == :along(link))
    )
    register.workarounds.retain(_ => rng.below(2) == 0)
    for edit barrier in register.barriers {
      if not barrier.is_fixed and rng.below(8) == 0 { barrier.is_wont_fix = true }
    }
  }

  games
}

// A game with two barriers to a section, and ten setups whose limits overlap. Its sections are in
// rows of up to `width`, with a few shortcuts and ways back. A third of the barriers have a
// setting.
pub fn drawn_game(seed: u64, sections: Int, width: Int) -> Register {
  var rng = random.new(seed), links = Set<(Id, Id)>()
  var above: List<Id> = [1], next = 2
  while next <= sections {
    row = List.filled_by(min(1 + rng.below(width), max(1, sections - next)), at => next + at)
    for from in above { links.add((from, row[rng.below(row.size)])) }
    for to in row { links.add((above[rng.below(above.size)], to)) }
    if rng.below(4) == 0 { links.add((next, 1 + rng.below(next - 1))) }
    if rng.below(8) == 0 { links.add((max(1, next - 2 * width), next)) }
    next += row.size
    above = row
  }

  var register = game(links.keys(), sections)
  for id in 0..max(3, sections / 15) {
    register.settings.push(Setting { id, name: "W{id}", places: [2 + rng.below(sections - 2)] })
  }

  for id in 0..2 * sections {
    spot: Spot = if rng.below(4) == 0 {
      :along(register.links[rng.below(register.links.size)])
    } else {
      :inside(2 + rng.below(sections - 1))
    }

    register.barriers.push(Barrier { id, name: "B{id}", spot, demand: Demand.all[rng.below(6)] })
    if rng.below(3) == 0 {
      register.workarounds.push(Workaround {
        setting: rng.below(register.settings.size),
        barrier: id,
      })
    }
  }

  register.setups = List.filled_by(10, id => Setup {
    ..register.setups[0],
    id,
    name: "P{id}",
    limits: rng.sample(Demand.all[..6], 2 + rng.below(3)),
  })

  register
}
