// The browser's question before a reload or a closed tab loses work.
import test_tabs { BrowserTab, css, open_tab }
import ./helpers { go_to, open_section }

with test_tabs

// Reloads the page, and returns whether the browser asked first.
fn asks_at_reload(tab: BrowserTab) -> Bool {
  earlier = tab.browser_messages().size
  tab.reload()
  asked = tab.browser_messages()[earlier..]
  expect asked.is_empty() or asked == ["Leave site?"]
  not asked.is_empty()
}

test "the browser asks before a reload just when a form has work that isn't saved" {
  set_time_limit(120s)
  presses: List<Text> = each(
    ["Keeper's duel: Cut off", "Record a barrier here"],
    ["Register", "Mash to reel in"],
    ["Register", "Sections (13)", "Sea caves"],
    ["Register", "Settings (7)", "Add setting"],
    ["Register", "Play setups (5)", "Add setup"],
    ["Register", "Rename the game"],
  )
  (is_typed, last_press) = each((false, ""), (true, ""), (true, "Cancel"))

  tab = open_tab("/")
  for target in presses { tab.click(target) }
  if is_typed { tab.type(css("dialog input[maxlength]"), "Typed") }
  if not last_press.is_empty() { tab.click(last_press) }
  expect asks_at_reload(tab) == (is_typed and last_press.is_empty())
}

test "the browser asks before a reload just when the latest change wasn't saved" {
  (is_full_at_first, is_full_later) = (each(false, true), each(false, true))
  tab = open_tab("/?screen=testing")
  tab.set_storage_full(is_full_at_first)
  tab.click("Mark tested: First light, Low dexterity")
  tab.set_storage_full(is_full_later)
  go_to(tab, "Trace")
  open_section(tab, "Sea caves")
  tab.click("Tested with “One-handed”")
  expect asks_at_reload(tab) == is_full_later
  go_to(tab, "Testing")
  expect tab.is_visible("55 of 65 tested") == not is_full_later
}

test "moving between screens loses nothing, so it never asks" {
  tab = open_tab("/?screen=testing")
  tab.set_storage_full(true)
  tab.click("Mark tested: Sea caves, One-handed")
  go_to(tab, "Trace")
  tab.click("Add section")
  tab.type("Name", "Rope")
  tab.back()
  expect tab.value("Name") == "Rope" and tab.is_visible("54 of 65 tested")
  expect tab.browser_messages().is_empty()
}
