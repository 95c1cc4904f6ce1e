import test_tabs { BrowserTab, css, open_tab }
import ../helpers { counts, drawn_as, open_section, open_with, verdicts }
import ../rules/fixtures { add_barrier, add_setting, game, untest }
import ../rules/planning_games { minigame_game, tower_game }
import ../rules/register { Setup }

with test_tabs

fn ranking(tab: BrowserTab) -> List<Text> {
  scores = tab.texts(css(".score strong"))
  names = tab.texts(css("#ranked h3"))
  List.filled_by(names.size, at => "{scores[at]} {names[at]}")
}

test "the sample's barriers are ranked by the sections that each would unlock" {
  tab = open_tab("/")
  tab.click("Fixes")
  expect ranking(tab) == [
    "+9 Options aren't narrated",
    "+8 Rocks give no audio warning",
    "+4 Pause wheel needs two hands",
    "+3 Two levers must be pulled at once",
    "+2 Half a second to parry",
    "+1 Mash to reel in",
    "+1 Hidden door is found by its echo",
  ]
  expect tab.texts(css("#ranked li:nth-child(3) dt")) == ["One-handed +4 May open an ending"]
  expect tab.texts(css("#ranked li:nth-child(3) dd")) == [
    "Passable once retested: Pause menu and Clockwork hall. Open, pending tests: Keeper's duel and First light.",
  ]
  expect tab.attribute(css("#ranked li:nth-child(1) .sure"), "style") == "width: 44.4444%;"
  expect tab.attribute(css("#ranked li:nth-child(1) .pending"), "style") == "width: 55.5556%;"
}

test "Trace, Fixes and Plans each say where a barrier is and what it demands" {
  tab = open_tab("/?screen={each("trace", "fixes", "plans")}")
  expect tab.texts(css("li small")).has("Pause menu · Two hands")
}

test "a barrier that unlocks nothing says why" {
  tab = open_tab("/?screen=fixes")
  expect tab.texts(css("#idle h3")).size == 5
  expect tab.has_text(css("#idle li", showing: "Rowing"), "It has a workaround in “Auto-row”")
  expect tab.has_text(
    css("#idle li", showing: "no audio cue"),
    "Another barrier is in the way too.",
  )
}

test "a workaround in a blocked menu is named only while that menu's fix is previewed" {
  var register = game([(1, 2), (1, 3), (1, 4), (4, 5)], 5)
  add_barrier(edit register, 10, :inside(4))
  add_barrier(edit register, 11, :inside(3))
  add_setting(edit register, 20, [2], [10])
  add_setting(edit register, 21, [3], [10])
  (register.settings[0].name, register.settings[1].name) = ("Captions", "Radar")

  tab = open_with(register, "/?screen=fixes")
  expect tab.texts(css(".reason"))
    == ["It has a workaround in “Captions”, which no known barrier keeps out of reach."]
  tab.click("Preview fix: B11")
  expect tab.texts(css(".reason"))
    == ["It has a workaround in “Captions” or “Radar”, which no known barrier keeps out of reach."]
}

test "the ranking can be for one setup" {
  tab = open_tab("/?screen=fixes")
  tab.type("Rank for", "Low dexterity")
  expect ranking(tab) == ["+2 Half a second to parry", "+1 Mash to reel in"]
  expect tab.has_text(css("#idle li", showing: "Rowing"), "It affects no setup")
  tab.type("Rank for", "All setups")
  expect ranking(tab).size == 7
}

test "a preview ranks what's left and shows on the map, but is never saved" {
  tab = open_tab("/?screen=fixes")
  tab.click("Preview fix: Pause wheel needs two hands")
  expect verdicts(tab)[0] == "Not confirmed"
  expect tab.texts(css("#idle h3")).has("Two levers must be pulled at once")
  tab.click(css(".setup", showing: "One-handed"))
  expect tab.is_visible("End preview") and drawn_as(tab, "bad").is_empty()
  open_section(tab, "Pause menu")
  expect tab.is_visible("Fixed in this preview only.")
  tab.click("Tested with “One-handed”")
  tab.reload()
  expect verdicts(tab)[0] == "Can't finish" and not tab.is_visible("End preview")
}

test "ending a preview brings the real figures back" {
  tab = open_tab("/?screen=fixes")
  tab.click("Preview fix: Options aren't narrated")
  expect counts(tab)[2] == "5 of 13 passable"
  tab.click("End preview")
  expect counts(tab)[2] == "1 of 13 passable"
}

test "a double click marks one barrier as fixed, and the toast takes it back" {
  tab = open_tab("/?screen=fixes")
  tab.double_click("Mark fixed: Mash to reel in")
  expect tab.count(css("h3")) == 11
  tab.click("Undo that")
  expect tab.count(css("h3")) == 12
}

test "the toast's Undo goes once there's a later change, which it would take back by mistake" {
  tab = open_tab("/?screen=fixes")
  tab.click("Mark fixed: Mash to reel in")
  tab.click("Trace")
  open_section(tab, "Sea caves")
  expect tab.is_visible("Undo that")
  tab.click("Tested with “One-handed”")
  expect not tab.is_visible("Undo that")
}

test "a fix isn't promised to open an ending that nobody has tested" {
  var register = game([(1, 2), (2, 3)], 3)
  add_barrier(edit register, 10, :inside(2))
  untest(edit register, 3)
  tab = open_with(register, "/?screen=fixes")
  expect tab.texts(css("#ranked dt")) == ["No sound +2 May open an ending"]
  tab.click("Trace")
  expect tab.texts(css(".unlocks"))
    == ["A fix unlocks 1 section. Pending tests, it may unlock 1 more, including an ending."]
}

test "an essential barrier is marked even where it scores 0, and keeps its place" {
  tab = open_with(minigame_game(), "/?screen=fixes")
  expect ranking(tab) == ["+1 Rhythm"] and tab.texts(css("#idle h3")) == ["Roar", "Chant"]
  expect tab.count(css("#ranked .essential")) == 0
  expect tab.texts(css("#idle .essential")) == ["Essential for Deaf", "Essential for Deaf"]
}

test "what's essential names every setup, and follows neither a preview nor the ranking's setup" {
  var register = tower_game()
  register.setups.push(Setup { ..register.setups[0], id: 2, name: "Muted" })
  tab = open_with(register, "/?screen=fixes")
  tab.type("Rank for", "Muted")
  tab.click("Preview fix: Beep")
  expect tab.texts(css(".essential")) == ["Essential for Deaf and Muted"]
  expect tab.has_text(css("li", showing: "Horn"), "Essential for")
}
