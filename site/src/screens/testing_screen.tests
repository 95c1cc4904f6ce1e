import test_tabs { BrowserTab, css, open_tab }
import ../helpers { holds, open_with, verdicts }
import ../rules/changes
import ../rules/register { Register }
import ../sample { sample }

with test_tabs

test "the list has each untested pair, with the most useful first" {
  tab = open_tab("/?screen=testing")
  expect tab.is_visible("53 of 65 tested")
  rows = tab.texts(css("tbody tr")).map(row => row.replace(" Mark tested", ""))
  expect rows.size == 12
  expect rows[..4] == [
    "Sea caves One-handed Ready to test 2 sections",
    "Keeper's duel Color-blind Ready to test 2 sections",
    "Smugglers' vault Color-blind Ready to test 1 section",
    "Keeper's duel One-handed Out of reach –",
  ]
}

test "marking a test takes it off the list and confirms the ending" {
  tab = open_tab("/?screen=testing")
  tab.click("Mark tested: Keeper's duel, Color-blind")
  expect tab.is_visible("54 of 65 tested") and tab.count(css("tbody tr")) == 11
  tab.click("Trace")
  expect verdicts(tab)[3] == "Can finish"
}

test "unticking a section in the grid leaves nothing beyond it passable" {
  tab = open_tab("/?screen=testing")
  tab.click("Every section and setup")
  duel = css("tbody tr", showing: "Keeper's duel")
  expect tab.texts(duel) == ["Keeper's duel Cut off Passable Cut off Untested Blocked"]
  tab.click("Bell tower tested with Without sound")
  expect tab.texts(duel) == ["Keeper's duel Cut off Unconfirmed Cut off Untested Blocked"]
}

test "a preview doesn't send testers to sections that they can't really reach" {
  tab = open_tab("/?screen=fixes")
  tab.click("Preview fix: Options aren't narrated")
  tab.click("Testing")
  expect tab.count(css("tbody tr"), showing: "Ready to test") == 3
}

fn twelve_setups() -> Register {
  var register = copy sample
  for id in 6..=12 {
    changes.apply(edit register, :copy_setup(52, id, "Copy {id}", [:hearing]))
  }

  register
}

fn open_grid(register: Register, width: Int) -> BrowserTab {
  tab = open_with(register, "/?screen=testing")
  tab.resize(width, 800)
  tab.click("Every section and setup")
  tab
}

// The tick that has the focus and the name of its row can both be seen whole.
fn shows_tick_and_name(tab: BrowserTab) -> Bool {
  grid = tab.bounding_box(css(".data-table"))
  name = tab.bounding_box(css("tr:focus-within > [data-label=Section]"))
  tick = tab.bounding_box(css("input:focus"))
  holds(grid, name) and holds(grid, tick) and not name.overlaps(tick)
}

test "with 12 setups, a row's name stays in view, and never covers the tick that has the focus" {
  set_time_limit(120s)
  tab = open_grid(twelve_setups(), 1280)
  tab.focus("Harbor town tested with Copy 12")
  expect shows_tick_and_name(tab)
  for _ in 0..11 {
    tab.press("shift+tab")
    expect shows_tick_and_name(tab)
  }

  expect tab.is_focused("Harbor town tested with One-handed")
}

test "the grid shows the focused tick and its row's name, both ways, with any names and width" {
  set_time_limit(120s)
  var register = twelve_setups()
  if each(false, true) {
    register.sections[3].name = "Long".repeat(25)
    register.setups[5].name = "A long name ".repeat(8)
  }

  tab = open_grid(register, each(769, 1000))
  tab.focus(css("tbody tr:nth-child(4) > :nth-child(2) input"))
  for key in ["tab", "shift+tab"] {
    for _ in 0..11 {
      tab.press(key)
      expect shows_tick_and_name(tab)
    }
  }
}
