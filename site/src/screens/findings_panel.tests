import test_tabs { css, open_tab }
import ../helpers { choose_setup, open_section, open_with }
import ../rules/fixtures { add_barrier, along, game }
import ../rules/register { Register }

with test_tabs

test "a workaround in a blocked menu doesn't count, and the panel says why" {
  tab = open_tab("/")
  expect tab.texts(css(".banner p")) == ["Barriers close every route to an ending."]
  expect tab.texts(css("#menus .link")) == ["Options menu", "Pause menu"]
  expect tab.texts(css("#menus .tone-label")) == ["Passable", "Blocked"]
  expect tab.texts(css("#stopping strong"))
    == ["Pause wheel needs two hands", "Two levers must be pulled at once"]
  expect tab.texts(css("#stopping p")) == [
    "No setting gets around it.",
    "“Remap controls” would get around it, but it's switched on in Pause menu, which this setup can't get through.",
  ]
  expect tab.texts(css(".unlocks")) == [
    "A fix unlocks 2 sections. Pending tests, it may unlock 2 more, including an ending.",
    "A fix unlocks 1 section. Pending tests, it may unlock 2 more, including an ending.",
  ]
  expect tab.texts(css("#worked-around p")) == ["“Auto-row”, in Options menu, gets around it."]
  expect tab.texts(css("#untested p")) == ["Sea caves and Keeper's duel"]
}

test "narration that's switched on in an unnarrated menu helps nobody" {
  tab = open_tab("/")
  choose_setup(tab, "Without sight")
  expect tab.texts(css("#menus .tone-label")) == ["Blocked", "Cut off"]
  expect tab.texts(css("#stopping p"))[0]
    == "“Menu narration” would get around it, but it's switched on behind this very barrier."
  expect tab.texts(css("#further-on strong"))
    == ["Gears differ only in color", "Gears give no audio cue"]
  expect tab.count(css("#worked-around")) == 0
}

test "a barrier on a side path is listed, but the game can still be finished" {
  tab = open_tab("/")
  choose_setup(tab, "Without sound")
  expect tab.texts(css(".banner .tone-label")) == ["Can finish"]
  expect tab.has_text(css(".banner"), "though 1 optional section is closed")
  expect tab.texts(css(".unlocks")) == ["A fix unlocks 1 section."]
  expect tab.texts(css("#stopping small")) == ["Sea caves → Smugglers' vault · Hearing"]
  expect tab.texts(css("#untested p")) == ["Nothing is left to test."]
}

test "a settings menu is reported before any setting is recorded in it" {
  tab = open_tab("/")
  open_section(tab, "Sea caves")
  tab.click("Edit section")
  tab.type("Kind", "Settings menu")
  tab.click("Save")
  tab.click("Close section")
  expect tab.texts(css("#menus .link")) == ["Options menu", "Pause menu", "Sea caves"]
  expect tab.texts(css("#menus .tone-label")) == ["Passable", "Blocked", "Untested"]
}

// The title leads to a cave, 2, which leads to the ending, and back by a way that's barred. Nothing
// leads to the attic, 4.
fn attic_game() -> Register {
  var register = game([(1, 2), (2, 3), (2, 1), (4, 1)], 3)
  register.links.retain(link => link.from != 4)
  add_barrier(edit register, 10, along(2, 1))
  register
}

test "a section that nothing leads to is said not to be connected, and isn't called closed" {
  tab = open_with(attic_game(), "/")
  expect tab.texts(css(".banner .tone-label")) == ["Can finish"]
  expect tab.texts(css(".banner p"))
    == ["A tested route reaches an ending. 1 section isn't connected to the start."]
}

test "a barred way back is listed under its own heading, and can be fixed from there" {
  tab = open_with(attic_game(), "/")
  expect not tab.is_visible("Stopped by")
  expect tab.texts(css("#bypassed h3")) == ["Barred, but there's another way"]
  expect tab.texts(css("#bypassed strong")) == ["B10"] and tab.is_visible("Mark fixed: B10")
}
