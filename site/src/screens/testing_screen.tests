import test_tabs { css, open_tab }
import ../helpers { verdicts }

with test_tabs

test "the list has each untested pair, with the most useful first" {
  tab = open_tab("/?screen=testing")
  expect tab.is_visible("53 of 65 tested")
  rows = tab.texts(css("tbody tr")).map(row => row.replace(" Mark tested", ""))
  expect rows.size == 12
  expect rows[..4] == [
    "Sea caves One-handed Ready to test 2 sections",
    "Keeper's duel Color-blind Ready to test 2 sections",
    "Smugglers' vault Color-blind Ready to test 1 section",
    "Keeper's duel One-handed Out of reach –",
  ]
}

test "marking a test takes it off the list and confirms the ending" {
  tab = open_tab("/?screen=testing")
  tab.click("Mark tested: Keeper's duel, Color-blind")
  expect tab.is_visible("54 of 65 tested") and tab.count(css("tbody tr")) == 11
  tab.click("Trace")
  expect verdicts(tab)[3] == "Can finish"
}

test "unticking a section in the grid leaves nothing beyond it passable" {
  tab = open_tab("/?screen=testing")
  tab.click("Every section and setup")
  duel = css("tbody tr", showing: "Keeper's duel")
  expect tab.texts(duel) == ["Keeper's duel Cut off Passable Cut off Untested Blocked"]
  tab.click("Bell tower tested with Without sound")
  expect tab.texts(duel) == ["Keeper's duel Cut off Unconfirmed Cut off Untested Blocked"]
}

test "a preview doesn't send testers to sections that they can't really reach" {
  tab = open_tab("/?screen=fixes")
  tab.click("Preview fix: Options aren't narrated")
  tab.click("Testing")
  expect tab.count(css("tbody tr"), showing: "Ready to test") == 3
}
