import test_tabs { BrowserTab, css, open_tab, role }
import ../helpers { choose_setup, open_section, pick, verdicts }

with test_tabs

fn begin_barrier(section: Str) -> BrowserTab {
  tab = open_tab("/")
  choose_setup(tab, "Without sound")
  open_section(tab, section)
  tab.click("Record a barrier here")
  tab.type("What happens", "A warning is only a shout")
  tab.click("Hearing")
  tab
}

test "a barrier on the main route ends the game, until a setting gets around it" {
  tab = begin_barrier("Keeper's duel")
  expect tab.has_text(css(".hint"), "It affects Without sound.")
  tab.type("Notes", "Second phase")
  tab.click("Save")
  expect verdicts(tab)[1] == "Can't finish" and tab.is_visible("Second phase")
  tab.click("Edit A warning is only a shout")
  pick(tab, "Settings that get around it", "Sound captions")
  tab.click("Save")
  expect verdicts(tab)[1] == "Not confirmed"
  tab.click("Tested with “Without sound”")
  expect verdicts(tab)[1] == "Can finish" and tab.is_visible("Second phase")
  expect tab.is_visible("“Sound captions”, in Options menu or Pause menu, gets around it.")
}

test "a barrier on one of two routes doesn't end the game" {
  tab = begin_barrier("Harbor town")
  tab.type("It blocks", "Only the way to Cliff path")
  tab.click("Save")
  expect tab.is_visible("Harbor town: Passable") and tab.is_visible("Cliff path: Cut off")
  expect verdicts(tab)[1] == "Can finish"
}

test "moving a barrier to another section forgets the old section's way out" {
  tab = begin_barrier("Harbor town")
  tab.type("It blocks", "Only the way to Cliff path")
  tab.type(role(:field, "Section"), "Fishing contest")
  tab.click("Save")
  expect tab.is_visible("Fishing contest: Blocked") and tab.is_visible("Cliff path: Passable")
}

test "a barrier isn't saved until it has a name, a place and a demand" {
  tab = open_tab("/")
  open_section(tab, "Harbor town")
  tab.click("Record a barrier here")
  tab.type(role(:field, "Section"), "Choose…")
  tab.click("Save")
  expect tab.texts(role(:alert)) == ["Say what happens."]
  tab.type("What happens", "Shake to pay")
  expect tab.texts(role(:alert)) == ["Choose where the barrier is."]
  tab.type(role(:field, "Section"), "Harbor town")
  expect tab.texts(role(:alert)) == ["Choose what it demands of the player."]
  tab.click("Cancel")
  expect tab.is_disabled("Undo")
}

test "editing a barrier during its preview doesn't mark it as fixed" {
  tab = open_tab("/")
  open_section(tab, "Pause menu")
  tab.click("Preview fix: Pause wheel needs two hands")
  tab.click("Edit Pause wheel needs two hands")
  tab.type("Notes", "Still there in build 12")
  tab.click("Save")
  tab.click("End preview")
  expect tab.is_visible("Pause menu: Blocked")
}

test "a barrier isn't lost when another tab deletes its section meanwhile" {
  tab = begin_barrier("Fishing contest")
  other = open_tab("/")
  open_section(other, "Fishing contest")
  other.click("Edit section")
  other.click("Delete")
  tab.click("Save")
  expect tab.texts(role(:alert)) == ["Choose where the barrier is."]
  expect tab.value("What happens") == "A warning is only a shout"
}

test "a setting that was typed but not picked isn't silently left out" {
  set_time_limit(120s)
  tab = begin_barrier("Keeper's duel")
  tab.type("Settings that get around it", "Subtitles")
  tab.click("Save")
  expect tab.is_visible("New barrier")
  pick(tab, "Settings that get around it", "Sound captions")
  tab.click("Save")
  expect not tab.is_visible("New barrier") and verdicts(tab)[1] == "Can finish"
}
