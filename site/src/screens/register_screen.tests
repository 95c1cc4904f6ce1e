import test_tabs { BrowserTab, css, open_tab, role }
import ../helpers { go_to, open_record, open_section, pick, verdicts }

with test_tabs

fn row(tab: BrowserTab, name: Str) -> List<Text> {
  at = tab.texts(css("tbody .row-link")).find(name) else return []
  tab.texts(css("tbody tr"))[at..at + 1]
}

test "each table shows what was recorded" {
  tab = open_tab("/?screen=register")
  expect tab.texts(role(:tab))
    == ["Barriers (13)", "Sections (13)", "Settings (7)", "Play setups (5)"]
  expect row(tab, "Hold to keep your grip")
    == ["Hold to keep your grip Cliff path Long holds Toggle holds Open"]
  expect row(tab, "Tide table is tiny") == ["Tide table is tiny Harbor town Sharp sight – Fixed"]
  tab.click("Sections (13)")
  expect row(tab, "Title screen")
    == ["Title screen Part of the game (start) Options menu, The shipwreck 0"]
  expect row(tab, "Sea caves") == ["Sea caves Part of the game Bell tower, Smugglers' vault 1"]
  expect row(tab, "Harbor town")[0].ends_with(" 0")
  tab.click("Settings (7)")
  expect row(tab, "Sound captions")
    == ["Sound captions Options menu, Pause menu Bell order is a sound-only clue"]
  tab.click("Play setups (5)")
  expect row(tab, "One-handed") == ["One-handed Two hands, Motion controls 11 Duplicate"]
}

test "offering a setting in a menu that can be reached makes it count" {
  tab = open_tab("/?screen=register")
  tab.click("Settings (7)")
  tab.click("Remap controls")
  pick(tab, "Switched on in", "Options menu")
  tab.click("Save")
  tab.click("Trace")
  tab.click("Clockwork hall: Untested")
  tab.click("Tested with “One-handed”")
  expect tab.is_visible("Clockwork hall: Passable") and tab.is_visible("Pause menu: Blocked")
}

test "a setting is added from its menu, and has to be switched on somewhere" {
  tab = open_tab("/")
  open_section(tab, "Options menu")
  tab.click("Add setting")
  tab.type("Name", "Slow combat")
  pick(tab, "Gets around", "Half a second to parry (Keeper's duel)")
  tab.click("Remove: Options menu")
  tab.click("Save")
  expect tab.texts(role(:alert)) == ["Choose where it's switched on."]
  pick(tab, "Switched on in", "Options menu")
  tab.click("Save")
  expect verdicts(tab)[4] == "Not confirmed"
}

test "deleting a setting takes its workarounds away" {
  tab = open_tab("/")
  open_section(tab, "Options menu")
  tab.click("Sound captions")
  tab.click("Delete")
  expect verdicts(tab)[1] == "Can't finish"
}

test "the game can be renamed" {
  tab = open_tab("/?screen=register")
  tab.click("Rename the game")
  tab.type("Name", "Lighthouse 2")
  tab.press("enter")
  expect tab.title() == "Register · Lighthouse 2 · Barrier Register"
}

test "saving any record as it was changes nothing" {
  set_time_limit(120s)
  tab = open_tab("/?screen=register")
  tab.click(each("Barriers (13)", "Sections (13)", "Settings (7)", "Play setups (5)"))
  for name in tab.texts(css("tbody .row-link")) {
    tab.click(css(".row-link", text: name))
    tab.click("Save")
    expect tab.count(css("dialog")) == 0 and tab.is_disabled("Undo")
  }
}

// The status of each barrier whose badge has this color, which is green, amber or red.
fn statuses(tab: BrowserTab, color: Str) -> List<Text> { tab.texts(css("tbody .badge.{color}")) }

test "each status has its color, and a barrier that's fixed and reopened is no longer Won't fix" {
  tab = open_tab("/?screen=register")
  tab.click("Mash to reel in")
  tab.click(role(:checkbox, "Won't fix"))
  tab.click("Save")
  expect row(tab, "Mash to reel in")[0].ends_with("Won't fix")
  expect row(tab, "Tide table is tiny")[0].ends_with("Fixed")
  expect statuses(tab, "warning") == ["Won't fix"] and statuses(tab, "success") == ["Fixed"]
  expect statuses(tab, "danger") == List.filled(11, Text("Open"))

  go_to(tab, "Trace")
  open_section(tab, "Fishing contest")
  tab.click("Mark fixed: Mash to reel in")
  tab.press_in("Reopen: Mash to reel in", "enter")
  go_to(tab, "Register")
  expect row(tab, "Mash to reel in")[0].ends_with("Open") and statuses(tab, "warning").is_empty()
  expect statuses(tab, "danger") == List.filled(12, Text("Open"))
}

test "two settings can't share a name, however it's capitalized, but two barriers can" {
  tab = open_tab("/?screen=register")
  tab.click("Settings (7)")
  tab.click("Add setting")
  tab.type("Name", "auto-ROW")
  tab.click("Save")
  expect tab.texts(role(:alert)) == ["There's already a setting called “Auto-row”."]
  tab.click("Cancel")
  open_record(tab, "Barriers", "Hold to keep your grip")
  tab.type("What happens", "Mash to reel in")
  tab.click("Save")
  expect tab.count(css("dialog")) == 0 and tab.count(css(".row-link", text: "Mash to reel in")) == 2
}
