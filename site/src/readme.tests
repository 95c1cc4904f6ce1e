import test_tabs { BrowserTab, css, open_tab }
import ./helpers { go_to, verdicts }

with test_tabs

fn begin(tab: BrowserTab, button: Str, name: Str) {
  tab.click(button)
  tab.type("Name", name)
}

test "the example in README.md runs as it's shown" {
  set_time_limit(120s)
  tab = open_tab("/")
  begin(tab, "Start your own", "Echo Cave")
  tab.click("Save")
  begin(tab, "Add a play setup", "No sound")
  tab.click("Hearing")
  tab.click("Save")
  for (button, section) in [("Add a section", "Title"), ("Add next section", "Cave")] {
    begin(tab, button, section)
    tab.click("Save")
    tab.click("Tested with “No sound”")
  }

  tab.click("Record a barrier here")
  tab.type("What happens", "The door code is only spoken")
  tab.click("Hearing")
  tab.click("Save")
  begin(tab, "Add next section", "Credits")
  tab.type("Kind", "Ending")
  tab.click("Save")

  tab.click("Close section")
  expect verdicts(tab) == ["Can't finish"] and tab.is_visible("Cave: Blocked")
  expect tab.texts(css("#stopping strong")) == ["The door code is only spoken"]

  go_to(tab, "Fixes")
  expect tab.texts(css(".score strong")) == ["+2"]
  tab.click("Mark fixed: The door code is only spoken")
  expect tab.has_text(css(".toast"), "Test again with “No sound”: Cave.")
  expect verdicts(tab) == ["Not confirmed"]

  go_to(tab, "Testing")
  for section in ["Cave", "Credits"] { tab.press_in("Mark tested: {section}, No sound", "enter") }
  go_to(tab, "Trace")
  expect verdicts(tab) == ["Can finish"]
}
