import test_tabs { css, open_tab }
import ../helpers { choose_setup, drawn_as, saved, verdicts }
import ../sample { sample }

with test_tabs

test "a new setup meets the barriers that are known, and nothing is passable for it" {
  tab = open_tab("/")
  tab.click("Add setup")
  tab.type("Name", "Deaf, with a tremor")
  tab.click("Hearing")
  tab.click("Rapid presses")
  tab.click("Save")
  expect tab.texts(css(".banner h2")) == ["Deaf, with a tremor"]
  expect drawn_as(tab, "good").is_empty() and drawn_as(tab, "bad") == ["Fishing contest"]
  expect tab.texts(css(".banner .tone-label")) == ["Not confirmed"]
  expect tab.has_text(
    css("#worked-around"),
    "may get around it. Getting there still needs testing.",
  )
}

test "a setup that gains a limit has to be tested again, and the form says so first" {
  tab = open_tab("/")
  choose_setup(tab, "Without sound")
  tab.click("Edit setup")
  expect tab.count(css("dialog .alert")) == 0
  tab.click("Speech")
  expect tab.has_text(css("dialog .alert"), "marks 13 sections as untested again")
  tab.click("Save")
  expect verdicts(tab)[1] == "Not confirmed" and drawn_as(tab, "good").is_empty()
}

test "a setup that's renamed, with a limit taken off and put back, keeps its place and its tests" {
  tab = open_tab("/")
  tab.click("Edit setup")
  tab.type("Name", "Left hand")
  tab.click("Two hands")
  tab.click("Two hands")
  tab.click("Save")
  var renamed = copy sample
  renamed.setups[0].name = "Left hand"
  expect saved(tab) == renamed and tab.count(css(".toast")) == 0
}

test "deleting the setup that's shown moves to another" {
  tab = open_tab("/")
  choose_setup(tab, "Color-blind")
  tab.click("Edit setup")
  tab.click("Delete")
  expect verdicts(tab).size == 4 and tab.texts(css(".banner h2")) == ["One-handed"]
}
