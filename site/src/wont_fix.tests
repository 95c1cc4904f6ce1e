// Marking a barrier "Won't fix" from its form, and where the mark then shows.
import test_tabs { BrowserTab, css, open_tab, role }
import ./helpers { open_section, open_with, save_elsewhere, saved, verdicts }
import ./report { report }
import ./rules/changes
import ./rules/fixtures { add_barrier, add_setting, along, game, wont_fix }
import ./rules/register { Register }

with test_tabs

// B10 is marked, and B11 isn't.
fn marked_game() -> Register {
  var register = game([(1, 2), (2, 3), (3, 4)], 4)
  add_barrier(edit register, 10, along(1, 2))
  add_barrier(edit register, 11, :inside(3))
  add_setting(edit register, 20, [4], [10, 11])
  wont_fix(edit register, 10)
  register
}

fn marks(tab: BrowserTab) -> List<Bool> { saved(tab).barriers.map(it => it.is_wont_fix) }

test "a barrier's form puts the mark on, keeps it and takes it off" {
  tab = open_with(marked_game(), "/?screen=register")
  tab.click("B11")
  tab.click(role(:checkbox, "Won't fix"))
  tab.click("Save")
  expect marks(tab) == [true, true] and saved(tab).setups == marked_game().setups
  tab.click("B10")
  tab.type("Notes", "Too costly")
  tab.click("Save")
  expect marks(tab) == [true, true]
  tab.click("B10")
  tab.click(role(:checkbox, "Won't fix"))
  tab.click("Save")
  expect marks(tab) == [false, true]
}

test "an open form follows another tab's mark, and drops its own if that tab makes the fix" {
  var register = marked_game()
  tab = open_with(register, "/?screen=register")
  tab.click("B10")
  changes.apply(edit register, :set_wont_fix(10, false))
  save_elsewhere(tab, register)
  expect not tab.is_checked(role(:checkbox, "Won't fix"))

  tab.click(role(:checkbox, "Won't fix"))
  changes.apply(edit register, :set_fixed(10, true))
  save_elsewhere(tab, register)
  expect tab.count(role(:checkbox, "Won't fix")) == 0
  tab.click("Save")
  expect saved(tab) == register
}

test "a marked barrier still stops players, keeps its score and can be previewed" {
  tab = open_with(marked_game(), "/?screen=fixes")
  expect tab.texts(css(".score strong")) == ["+1"]
  expect tab.count(css("#ranked .wont-fix")) == 1 and tab.count(css("#idle .wont-fix")) == 0
  tab.click("Trace")
  expect tab.count(css("#stopping .wont-fix")) == 1 and tab.count(css(".wont-fix")) == 1
  expect tab.attribute(css(".on-wire .token"), "data-tip") == "B10 (Won't fix)"

  open_section(tab, "S1")
  tab.click("Preview fix: B10")
  expect tab.is_visible("S2: Passable") and tab.count(css("#barriers-here .wont-fix")) == 1
  expect tab.has_text(css(".preview"), "B10 (Won't fix)")
}

test "Register shows Won't fix as a status, and filters by it" {
  tab = open_with(marked_game(), "/?screen=register")
  expect tab.texts(css("tbody .badge")) == ["Won't fix", "Open"]
  tab.click(css("button[popovertarget]", showing: "Status"))
  tab.click(css("label", showing: "Won't fix"))
  tab.press("escape")
  expect tab.texts(css("tbody .row-link")) == ["B10"]
  tab.click("Settings (1)")
  expect tab.is_visible("B10 (Won't fix), B11")
  tab.click("W20")
  expect tab.has_text(css("dialog"), "B10 (S1 → S2) (Won't fix)")
}

test "the report says which barriers are marked Won't fix" {
  lines = report(marked_game()).lines().map(line => "{line}")
  expect lines.any(line => line.starts_with("- Stopped by “B10” (Won't fix) (S1 → S2)."))
  expect lines.count(line => line == "- Marked “Won't fix”") == 1
}
