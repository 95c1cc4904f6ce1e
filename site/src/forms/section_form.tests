import test_tabs { css, open_tab, role }
import ../helpers { choose_setup, counts, drawn_as, go_to, open_section, pick, verdicts }

with test_tabs

test "a new section is untested for everyone, and can open a way round a barrier" {
  tab = open_tab("/")
  open_section(tab, "Bell tower")
  tab.click("Add next section")
  tab.type("Name", "  Rope bridge ")
  pick(tab, "Leads to", "First light")
  tab.click("Save")
  expect tab.is_visible("Rope bridge: Untested") and tab.count(css(".wire")) == 16
  expect verdicts(tab)
    == ["Not confirmed", "Can finish", "Can't finish", "Not confirmed", "Not confirmed"]
}

test "a section needs a name of its own, and the form keeps what was entered" {
  tab = open_tab("/")
  tab.click("Add section")
  tab.type("Kind", "Ending")
  tab.click("Save")
  expect tab.texts(role(:alert)) == ["Give the section a name."]
  tab.type("Name", "sea CAVES")
  expect tab.texts(role(:alert)) == ["There's already a section called “Sea caves”."]
  tab.type("Name", "Bad ending")
  tab.double_click("Save")
  expect tab.count(css(".node")) == 14
  expect tab.texts(css(".banner h2")) == ["Bad ending"]
  expect tab.has_text(css(".banner"), "No connections lead here from the start.")
  tab.click("Edit section")
  expect tab.value("Kind") == "ending"
}

test "Escape asks before it discards a half-filled form, and only then" {
  tab = open_tab("/")
  tab.click("Add section")
  tab.press("escape")
  expect tab.count(css("dialog")) == 0
  tab.click("Add section")
  tab.type("Name", "Rope")
  tab.press("escape")
  tab.click("Keep editing")
  expect tab.value("Name") == "Rope"
  tab.press("escape")
  tab.click("Discard")
  expect tab.count(css(".node")) == 13
  tab.click("Add section")
  expect tab.value("Name") == ""
}

test "removing a connection warns that its barrier goes too" {
  tab = open_tab("/")
  choose_setup(tab, "Without sound")
  open_section(tab, "Smugglers' vault")
  tab.click("Edit section")
  tab.click("Remove: Sea caves")
  expect tab.has_text(css("dialog .alert"), "“Hidden door is found by its echo”")
  tab.click("Save")
  expect tab.count(css(".wire")) == 13 and tab.count(css(".on-wire")) == 0
}

test "deleting a section says what went with it, and Undo brings it all back" {
  tab = open_tab("/")
  open_section(tab, "Clockwork hall")
  tab.click("Edit section")
  tab.click("Delete")
  expect tab.is_visible("Deleted “Clockwork hall” and its 3 barriers.")
  expect verdicts(tab).all(verdict => verdict == "No route mapped")
  expect tab.is_visible("No connections lead from the start to an ending.")
  tab.click("Undo that")
  expect drawn_as(tab, "bad").has("Clockwork hall") and tab.count(css(".wire")) == 14
}

test "deleting a section counts the barrier on the way into it" {
  tab = open_tab("/")
  open_section(tab, "Smugglers' vault")
  tab.click("Edit section")
  tab.click("Delete")
  expect tab.is_visible("Deleted “Smugglers' vault” and its 1 barrier.")
  expect verdicts(tab)[1] == "Can finish" and counts(tab)[1] == "12 of 12 passable"
  go_to(tab, "Register")
  expect tab.texts(role(:tab))[..2] == ["Barriers (12)", "Sections (12)"]
}

test "the start can be moved" {
  tab = open_tab("/")
  open_section(tab, "Keeper's duel")
  tab.click("Edit section")
  tab.click("The game starts here, and not at Title screen")
  tab.click("Save")
  expect tab.is_visible("Title screen: Cut off") and tab.is_visible("Keeper's duel: Untested")
}
