import ./rules/changes
import ./rules/fixtures { add_barrier, add_setting, along, game, random_games, untest }
import ./rules/meaning { Trust }
import ./rules/model { can_finish, finds_setting, standings, walked }
import ./rules/progress { assess }
import ./rules/ranking { rank }
import ./rules/register { Setup }

fn verdict_of(register: Register) -> Text {
  verdict_sentence(register, assess(register, register.setups[0]))
}

fn no_gain_of(register: Register, barrier: Barrier) -> Text {
  traces = register.setups.map(setup => Traced(register, setup))
  no_gain_sentence(register, connected(register), traces, barrier)
}

fn effect_of_first(register: Register) -> Text {
  effect_sentence(register, Traced(register, register.setups[0]), register.barriers[0])
}

test "a game that has no route says what's missing" {
  var register = game([(1, 2), (3, 4)], 4)
  expect verdict_of(register) == "No connections lead from the start to an ending."
  changes.apply(edit register, :remove_section(4))
  expect verdict_of(register) == "No section is marked as an ending."
  changes.apply(edit register, :remove_section(1))
  expect verdict_of(register) == "No section is marked as the start."
}

test "a barrier on a shortcut, or off the map, says why fixing it gains nothing" {
  var register = game([(1, 2), (2, 3), (1, 3), (4, 5)], 3)
  add_barrier(edit register, 10, along(1, 3))
  add_barrier(edit register, 11, :inside(5))
  expect register.barriers.map(barrier => no_gain_of(register, barrier))
    == ["There's another way to S3.", "No connections lead to it from the start."]
}

test "there's said to be another way only if every setup that's stopped has one" {
  var register = game([(1, 2), (2, 3), (1, 3)], 3)
  changes.apply(edit register, :put_setup(2, "Bo", [:hearing, :speech]))
  add_barrier(edit register, 10, along(1, 3))
  expect no_gain_of(register, register.barriers[0]) == "There's another way to S3."
  add_barrier(edit register, 11, along(2, 3), demand: :speech)
  add_barrier(edit register, 12, along(1, 3), demand: :speech)
  expect no_gain_of(register, register.barriers[0]) == "Another barrier is in the way too."
}

test "a barrier on a shortcut isn't said to need fixing because the section beyond is blocked" {
  var register = game([(1, 2), (2, 3), (1, 3)], 3)
  add_barrier(edit register, 10, along(1, 3))
  add_barrier(edit register, 11, :inside(3))
  expect no_gain_of(register, register.barriers[0]) == "There's another way to S3."
}

test "the optional sections that are closed are those blocked and those cut off" {
  var register = game([(1, 2), (1, 3), (3, 4), (1, 5)], 2)
  untest(edit register, 5)
  expect verdict_of(register) == "A tested route reaches an ending."
  add_barrier(edit register, 10, :inside(3))
  expect verdict_of(register)
    == "A tested route reaches an ending, though 2 optional sections are closed."
  register.links.retain(link => link.to != 5)
  expect verdict_of(register)
    == "A tested route reaches an ending, though 2 optional sections are closed. 1 section isn't connected to the start."
}

// The number that comes just before these words, or 0 if the text doesn't have them.
fn count_before(text: Str, words: Str) -> Int {
  (before, some(_)) = text.cut_text(words) else return 0
  before.words().list().last()?.to_int() else panic("no number comes before “{words}”")
}

test "sections are called closed just if the model gets to them with no barriers" (seed: u64) {
  for register in random_games(seed) {
    for setup in register.setups.filter(it => can_finish(register, it, :tested_only)) {
      text = verdict_sentence(register, assess(register, setup))
      reached = walked(register, setup, :untested_too).size
      mapped = walked(Register { ..register, barriers: [] }, setup, :untested_too).size
      expect count_before(text, " optional section") == mapped - reached
      expect count_before(text, " section isn't connected")
          + count_before(text, " sections aren't connected")
        == register.sections.size - mapped
    }
  }
}

test "a setting that's out of reach says why" {
  var register = game([(1, 2), (2, 3)], 3)
  add_barrier(edit register, 10, along(2, 3))
  add_barrier(edit register, 11, :inside(2))
  add_setting(edit register, 20, [2], [10])
  add_setting(edit register, 21, [], [10])
  expect effect_of_first(register)
    == "“W20” would get around it, but it's switched on in S2, which this setup can't get through. “W21” would get around it, but there's nowhere to switch it on."
}

// The title leads to two menus, 2 and 3, and to a cave, 4, which leads to the ending. Each menu has
// a setting that gets around the barrier in the cave.
fn cave_game() -> Register {
  var register = game([(1, 2), (1, 3), (1, 4), (4, 5)], 5)
  add_barrier(edit register, 10, :inside(4))
  add_setting(edit register, 20, [2], [10])
  add_setting(edit register, 21, [3], [10])
  register
}

test "a setting in a blocked menu isn't named as a workaround" {
  var register = cave_game()
  expect no_gain_of(register, register.barriers[0])
    == "It has a workaround in “W20” or “W21”, which no known barrier keeps out of reach."
  add_barrier(edit register, 11, :inside(3))
  expect no_gain_of(register, register.barriers[0])
    == "It has a workaround in “W20”, which no known barrier keeps out of reach."
}

test "a setting that only some setups can reach isn't named for them all" {
  var register = cave_game()
  changes.apply(edit register, :put_setup(1, "Ann", [:hearing, :sight]))
  changes.apply(edit register, :put_setup(2, "Bo", [:hearing, :speech]))
  add_barrier(edit register, 11, :inside(3), demand: :sight)
  expect no_gain_of(register, register.barriers[0])
    == "It has a workaround in “W20”, which no known barrier keeps out of reach."
  add_barrier(edit register, 12, :inside(2), demand: :speech)
  expect no_gain_of(register, register.barriers[0])
    == "Each setup has a workaround that no known barrier keeps out of its reach: “W20” for Ann; “W21” for Bo."
}

test "a setting isn't said to open the way to itself, even once another has opened it" {
  var register = game([(1, 2), (2, 3)], 3)
  add_barrier(edit register, 10, each(Spot.inside(2), along(1, 2)))
  add_setting(edit register, 20, [2], [10])
  add_setting(edit register, 21, [1, 3], [10])
  expect effect_of_first(register) == "“W21”, in S1, gets around it."
  expect no_gain_of(register, register.barriers[0])
    == "It has a workaround in “W21”, which no known barrier keeps out of reach."
  untest(edit register, 1)
  expect effect_of_first(register)
    == "“W21”, in S1, may get around it. Getting there still needs testing."
}

test "a place beyond a barrier is named if there's another way to it" {
  var register = game([(1, 2), (2, 3), (1, 4), (4, 3)], 3)
  add_barrier(edit register, 10, :inside(2))
  add_setting(edit register, 20, [1, 3], [10])
  expect effect_of_first(register) == "“W20”, in S1 or S3, gets around it."
}

// Where the model's player gets to if nothing at all gets around this barrier.
fn unaided(register: Register, setup: Setup, trust: Trust, barrier: Barrier) -> List<Id> {
  workarounds = register.workarounds.filter(it => it.barrier != barrier.id)
  walked(Register { ..register, workarounds }, setup, trust)
}

fn settings_in(register: Register, text: Str) -> List<Setting> {
  register.settings.filter(setting => text.contains("“{setting.name}”"))
}

fn within(settings: [Setting], sections: [Id]) -> List<Setting> {
  settings.filter(setting => setting.places.any(place => sections.has(place)))
}

test "a barrier's note says what the model finds of the settings that it names" (seed: u64) {
  for register in random_games(seed) {
    for setup in register.setups {
      traced = Traced(register, setup)
      for barrier in register.barriers.filter(it => it.affects(setup)) {
        text = effect_sentence(register, traced, barrier)
        settings = register.settings_for(barrier.id)
        is_sure = not within(settings, walked(register, setup, :tested_only)).is_empty()
        reached =
          unaided(register, setup, if is_sure { :tested_only } else { :untested_too }, barrier)
        if within(settings, reached).first() is some(setting) {
          places = register.sections.filter(it => setting.places.has(it.id) and reached.has(it.id))
          expect settings_in(register, text) == [setting]
          expect register.sections.filter(it => text.contains(it.name)) == places
          expect text.ends_with(if is_sure { ", gets around it." } else { "still needs testing." })
        } else {
          expect settings_in(register, text) == settings
          expect text == "No setting gets around it." or text.contains("would get around it, but")
        }
      }
    }
  }
}

test "Fixes names a setting only for setups that the model gets to it" (seed: u64) {
  for register in random_games(seed) {
    for barrier in register.barriers {
      text = no_gain_of(register, barrier)
      affected = register.setups.filter(setup => barrier.affects(setup))
      usable = affected.map(setup => {
        within(register.settings_for(barrier.id), unaided(register, setup, :untested_too, barrier))
      })

      common = register.settings.filter(setting => usable.all(it => it.has(setting)))
      if affected.is_empty() or usable.any(it => it.is_empty()) {
        expect not text.contains("workaround")
      } else if common.is_empty() {
        expect text.split(';').list().map(part => settings_in(register, part)) == usable
      } else {
        expect settings_in(register, text) == common
      }
    }
  }
}

test "Fixes gives the model's reason for a fix that's no help to those it stops" (seed: u64) {
  for register in random_games(seed) {
    for fix in rank(register, register.setups).filter(it => it.unlocked() == 0) {
      barrier = fix.barrier
      stopped = register.setups.filter(
        setup => barrier.affects(setup)
          and not finds_setting(register, setup, :untested_too, barrier.id)
      )
      if stopped.is_empty() { continue }

      beyond = match barrier.spot {
        :inside(id) => id
        :along(link) => link.to
      }

      at = register.sections.find_where(it => it.id == beyond) else panic("no such section")
      gets_in = stopped.all(setup => standings(register, setup)[at] != "Cut off")
      open_game = Register { ..register, barriers: [] }

      // Whether this fix would ever be needed isn't worked out, so no reason may say that it is.
      expect no_gain_of(register, barrier)
        == if barrier.spot is :along(_) and gets_in {
          "There's another way to S{beyond}."
        } else if walked(open_game, stopped[0], :untested_too).has(barrier.spot.section()) {
          "Another barrier is in the way too."
        } else {
          "No connections lead to it from the start."
        }
    }
  }
}
