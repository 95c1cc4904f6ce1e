// No claim says what a view draws. So these read each screen back, and compare it with the model.
import test_tabs { css }
import ./helpers { choose_setup, counts, drawn_as, open_with, verdicts }
import ./rules/fixtures { random_games }
import ./rules/model { can_cross, can_finish, finds_setting, standings, verdict, walked }
import ./rules/progress { connected }
import ./rules/register { Barrier, Id, Register, Setup }
import ./rules/traced { Traced }
import ./wording { listed, no_gain_sentence }

with test_tabs

fn some_game(number: Int) -> Register { random_games(1)[number] }

fn names(register: Register, ids: [Id]) -> List<Text> {
  register.sections.filter(it => ids.has(it.id)).map(it => it.name)
}

test "Trace shows what the model finds" {
  set_time_limit(120s)
  register = some_game(each(0..10))
  tab = open_with(register, "/")
  expect verdicts(tab) == register.setups.map(setup => verdict(register, setup))
  expect counts(tab)
    == register.setups.map(setup => "{walked(register, setup, :tested_only).size} of 7 passable")

  expect tab.count(css(".setup .tone-label[data-tone=good]"))
    == register.setups.count(setup => can_finish(register, setup, :tested_only))

  for setup in register.setups {
    choose_setup(tab, setup.name)
    expect drawn_as(tab, "good").sorted()
      == names(register, walked(register, setup, :tested_only)).sorted()

    var menus = List<Text>()
    for at, standing in standings(register, setup) {
      section = register.sections[at]
      expect tab.texts(css("#section-{section.id} .tone-label")) == [standing]
      if register.settings.any(it => it.places.has(section.id)) { menus.push(standing) }
    }

    expect tab.texts(css("#menus .tone-label")) == menus
    open = register.links.count(link => can_cross(register, setup, :tested_only, link))
    hoped = register.links.count(link => can_cross(register, setup, :untested_too, link))
    expect tab.count(css(".wire[data-crossing=open]")) == open
    expect tab.count(css(".wire[data-crossing=unconfirmed]")) == hoped - open
  }
}

test "a barrier's token is drawn as worked around only if the model surely gets to a setting" {
  set_time_limit(120s)
  register = some_game(each(0..10))
  tab = open_with(register, "/")
  for setup in register.setups {
    choose_setup(tab, setup.name)
    for barrier in register.barriers.filter(it => it.affects(setup)) {
      tone = if finds_setting(register, setup, :tested_only, barrier.id) {
        "good"
      } else if finds_setting(register, setup, :untested_too, barrier.id) {
        "maybe"
      } else {
        "bad"
      }

      expect tab.attribute(css(".map .token[data-tip={barrier.name}]"), "data-tone") == tone
    }
  }
}

fn is_cut_off(register: Register, setup: Setup, section: Id) -> Bool {
  at = register.sections.find_where(it => it.id == section) else panic("no such section")
  standings(register, setup)[at] == "Cut off"
}

test "each barrier in the way is listed once, and blamed only if the model has no other way" {
  set_time_limit(120s)
  register = some_game(each(0..10))
  tab = open_with(register, "/")
  for setup in register.setups {
    choose_setup(tab, setup.name)
    reached = walked(register, setup, :untested_too)
    in_the_way = register.barriers.filter(
      it => it.affects(setup) and not finds_setting(register, setup, :untested_too, it.id)
    )
    headings = in_the_way.map(barrier => match barrier.spot {
      :inside(id) if is_cut_off(register, setup, id) => "further-on"
      :inside(_) => "stopping"
      :along(link) if not is_cut_off(register, setup, link.to) => "bypassed"
      :along(link) if reached.has(link.from) => "stopping"
      :along(_) => "further-on"
    })

    for heading in ["stopping", "bypassed", "further-on"] {
      var names_there = List<Text>()
      for at, barrier in in_the_way {
        if headings[at] == heading { names_there.push(barrier.name) }
      }

      expect tab.texts(css("#{heading} strong")).sorted() == names_there
    }
  }
}

fn without(register: Register, barrier: Barrier) -> Register {
  Register { ..register, barriers: register.barriers.filter(it => it != barrier) }
}

// What Fixes should say that a setup gains, and the `summary` that goes beside the map.
data Gained { size: Int, heading: Text, detail: Text, summary: Text }

fn gained(before: Register, after: Register, setup: Setup) -> Gained {
  (was_sure, was_hoped) =
    (walked(before, setup, :tested_only), walked(before, setup, :untested_too))
  passable = walked(after, setup, :tested_only).filter(id => not was_sure.has(id))
  pending =
    walked(after, setup, :untested_too).filter(id => not was_hoped.has(id) and not passable.has(id))
  is_ending =
    can_finish(after, setup, :untested_too) and not can_finish(before, setup, :untested_too)

  is_sure_ending = is_ending and can_finish(after, setup, :tested_only)

  var parts = List<Text>(), summary = List<Text>()
  if not passable.is_empty() {
    parts.push("Passable once retested: {listed(names(before, passable))}.")
    ending = if is_sure_ending { ", including an ending" } else { "" }
    summary.push("A fix unlocks {passable.size.with_noun("section", "sections")}{ending}.")
  }

  if not pending.is_empty() {
    parts.push("Open, pending tests: {listed(names(before, pending))}.")
    ending = if is_ending and not is_sure_ending { ", including an ending" } else { "" }
    summary.push(
      if passable.is_empty() {
        "Pending tests, a fix may unlock {pending.size.with_noun("section", "sections")}{ending}."
      } else {
        "Pending tests, it may unlock {pending.size} more{ending}."
      }
    )
  }

  size = passable.size + pending.size
  if size == 0 { summary.push("Fixing only this unlocks nothing.") }
  badge = if is_sure_ending {
    " Opens an ending"
  } else if is_ending {
    " May open an ending"
  } else {
    ""
  }

  Gained {
    size,
    heading: "{setup.name} +{size}{badge}",
    detail: parts.join(" "),
    summary: summary.join(" "),
  }
}

test "Fixes shows what the model gains when each barrier is taken out" {
  set_time_limit(120s)
  register = some_game(each(0..10))
  var fixes = List<(Text, List<Gained>)>()
  for barrier in register.barriers.filter(it => not it.is_fixed) {
    after = without(register, barrier)
    gains = register.setups.map(setup => gained(register, after, setup)).filter(it => it.size > 0)
    fixes.push((barrier.name, gains))
  }

  fixes.sort_by(
    ((_, gains)) => (-gains.sum(it => it.size), -gains.count(it => it.heading.ends_with("ending")))
  )
  useful = fixes.filter(((_, gains)) => not gains.is_empty())

  tab = open_with(register, "/?screen=fixes")
  expect tab.texts(css("h3")) == fixes.map(((name, _)) => name)
  expect tab.texts(css(".score strong"))
    == useful.map(((_, gains)) => "+{gains.sum(it => it.size)}")
  expect tab.texts(css("#ranked dt"))
    == useful.flat_map(((_, gains)) => gains.map(it => it.heading))
  expect tab.texts(css("#ranked dd")) == useful.flat_map(((_, gains)) => gains.map(it => it.detail))

  // wording.tests checks these sentences, so this only asks that they're given the right traces.
  traces = register.setups.map(setup => Traced(register, setup))
  idle = register.barriers.filter(it => fixes.has((it.name, [])))
  expect tab.texts(css(".reason"))
    == idle.map(it => no_gain_sentence(register, connected(register), traces, it))
}

test "beside the map, a fix is said to unlock what the model gains for that setup alone" {
  set_time_limit(120s)
  register = some_game(each(0..10))
  tab = open_with(register, "/")
  for setup in register.setups {
    choose_setup(tab, setup.name)
    sentences = tab.texts(css(".unlocks"))
    for at, name in tab.texts(css("#stopping strong, #bypassed strong")) {
      barrier = register.barriers.first_where(it => it.name == name) else panic("no such barrier")
      expect sentences[at] == gained(register, without(register, barrier), setup).summary
    }
  }
}

test "Testing shows what the model finds, even while a fix is previewed" {
  set_time_limit(120s)
  register = some_game(each(0..10))
  tab = open_with(register, "/?screen=fixes")
  tab.click("Preview fix: {tab.texts(css("h3"))[0]}")
  tab.click("Testing")
  expect tab.count(css("tbody button")) == register.setups.sum(setup => 7 - setup.tested.size)

  tab.click("Every section and setup")
  columns = register.setups.map(setup => standings(register, setup))
  expect tab.texts(css(".result .tone-label")) == List.filled_by(21, at => columns[at % 3][at / 3])
}
