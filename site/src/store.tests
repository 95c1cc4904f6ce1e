import test_tabs { BrowserTab, css, open_blank_tab, open_tab, role }
import ./helpers { drawn_as, open_section, saved }
import ./rules/fixtures { game }

with test_tabs

fn record_test(tab: BrowserTab, section: Str) {
  open_section(tab, section)
  tab.click("Tested with “One-handed”")
}

test "a change outlasts a reload" {
  tab = open_tab("/")
  record_test(tab, "Sea caves")
  tab.reload()
  expect tab.is_visible("Sea caves: Passable")
}

test "a change can be undone and redone, by button or by key" {
  tab = open_tab("/")
  expect tab.is_disabled("Undo") and tab.is_disabled("Redo")
  record_test(tab, "Sea caves")
  tab.click("Undo")
  expect tab.is_visible("Sea caves: Untested") and not tab.is_checked("Tested with “One-handed”")
  tab.press("ctrl+shift+z")
  expect tab.is_visible("Sea caves: Passable")
  tab.press("ctrl+z")
  tab.reload()
  expect tab.is_visible("Sea caves: Untested")
}

test "Undo and Redo save just the registers that there were, so each can be read again" {
  set_time_limit(120s)
  edits: List<List<Text>> = [
    ["Mash to reel in", "Delete"],
    ["Sections (13)", "Clockwork hall", "Delete"],
    ["Smugglers' vault", "Remove: Sea caves", "Save"],
    ["Play setups (5)", "Without sound", "Speech", "Save"],
    ["File", "New register", "Replace", "Cancel"],
  ]

  tab = open_tab("/?screen=register")
  var versions: List<Register> = [sample]
  for presses in edits {
    for target in presses { tab.click(target) }
    versions.push(saved(tab))
  }

  for version in reverse versions[..edits.size] {
    tab.click("Undo")
    expect saved(tab) == version
  }

  for version in versions[1..] {
    tab.click("Redo")
    expect saved(tab) == version
  }
}

test "two tabs keep each other's work, and neither can undo the other's" {
  (first, second) = (open_tab("/"), open_tab("/"))
  record_test(first, "Sea caves")
  record_test(second, "Fishing contest")
  expect drawn_as(first, "unknown") == ["Fishing contest"] and first.is_disabled("Undo")
  second.click("Undo")
  expect drawn_as(first, "unknown").is_empty() and second.is_disabled("Undo")
}

test "a full storage is reported, and the work stays on the screen" {
  tab = open_tab("/")
  tab.set_storage_full(true)
  record_test(tab, "Sea caves")
  record_test(tab, "Fishing contest")
  expect tab.has_text(role(:alert), "couldn't save")
  expect drawn_as(tab, "unknown") == ["Fishing contest"]
}

test "saved text that can't be read is reported, and isn't erased" {
  tab = open_tab("/")
  tab.store(:unsent, "register", "\{broken")
  tab.reload()
  expect tab.has_text(role(:alert), "can't be read")
  record_test(tab, "Sea caves")
  expect tab.stored(:unsent, "register.unread") == "\{broken"
}

// A test can't kill its browser, so this asks for the one area that Stet puts back after a crash.
test "a change is saved where it outlasts a crash" {
  tab = open_tab("/")
  record_test(tab, "Sea caves")
  expect tab.stored(:unsent, "register") is not none
}

test "a register that an earlier version saved is carried over once, with or without room" {
  text = file_format.to_text(game([(1, 2)], 2))
  is_full = each(false, true)
  tab = open_blank_tab()
  tab.store(:local, "register", text)
  tab.set_storage_full(is_full)
  tab.visit("/")
  tab.set_storage_full(false)
  open_section(tab, "S2")
  tab.click("Tested with “No sound”")
  tab.reload()
  expect tab.is_visible("S2: Untested") and tab.count(role(:alert)) == 0
  expect is_full or tab.stored(:local, "register") == text
}

test "an earlier version's text that can't be read is reported" {
  tab = open_blank_tab()
  tab.store(:local, "register", "\{broken")
  tab.visit("/")
  expect tab.has_text(role(:alert), "can't be read")
}

test "nothing in a tab whose save failed erases what another tab has saved since" {
  set_time_limit(120s)
  presses: List<Text> = each(
    ["Undo"],
    ["Redo"],
    ["Mark tested: Keeper's duel, Color-blind"],
    ["File", "Load the sample", "Replace"],
    ["File", "New register", "Replace", "Cancel"],
  )

  (first, second) = (open_tab("/?screen=testing"), open_tab("/?screen=testing"))
  first.set_storage_full(true)
  first.click("Mark tested: Sea caves, One-handed")
  first.click("Mark tested: First light, Low dexterity")
  first.click("Undo")
  first.set_storage_full(false)
  second.click("Mark tested: Cliff path, Without sight")
  second.click("Mark tested: Bell tower, Without sight")
  theirs = saved(second)

  for target in presses { first.click(target) }
  expect saved(second) == theirs and second.texts(css(".coverage")) == ["55 of 65 tested"]
  expect first.has_text(role(:alert), "couldn't save")
}
