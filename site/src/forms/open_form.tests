// The register can change while a form is open, by another tab or by a toast's Undo.
import test_tabs { css, open_tab }
import ../helpers { open_section, open_with, verdicts }
import ../rules/fixtures { add_barrier, along, game }

with test_tabs

test "renaming a section doesn't bring back a connection that another tab has removed" {
  var register = game([(1, 2), (2, 3)], 3)
  add_barrier(edit register, 10, along(2, 3))
  tab = open_with(register, "/")
  open_section(tab, "S2")
  tab.click("Edit section")

  other = open_tab("/")
  open_section(other, "S3")
  other.click("Edit section")
  other.click("Remove: S2")
  other.click("Save")

  tab.type("Name", "Cave")
  tab.click("Save")
  expect tab.is_visible("Cave: Passable") and verdicts(tab) == ["No route mapped"]
}

test "renaming a section keeps the connections that Undo has brought back meanwhile" {
  tab = open_tab("/")
  open_section(tab, "Smugglers' vault")
  tab.click("Edit section")
  tab.click("Delete")
  open_section(tab, "Sea caves")
  tab.click("Edit section")
  tab.click("Undo that")
  tab.type("Name", "Grotto")
  tab.click("Save")
  expect tab.is_visible("Grotto: Untested") and tab.count(css(".wire")) == 14
  expect tab.texts(css("#barriers-here strong")) == ["Hidden door is found by its echo"]
}
