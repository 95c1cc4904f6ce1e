// Duplicating a play setup, and what the copy then is on each screen.
import test_tabs { BrowserTab, css, open_tab, role }
import ./helpers {
  choose_setup, counts, go_to, open_section, open_with, save_elsewhere, saved, verdicts,
}
import ./report { report }
import ./rules/changes
import ./rules/file_format
import ./rules/register { Register, Setup }
import ./sample { sample }

with test_tabs

fn chosen(tab: BrowserTab) -> List<Text> { tab.texts(css(".setup[aria-pressed=true] strong")) }

fn ticked(tab: BrowserTab) -> List<Text> { tab.texts(css("dialog label:has(:checked)")) }

fn copy_one_handed(tab: BrowserTab) {
  tab.click("Duplicate: One-handed")
  tab.click("Save")
}

// The sample, with a copy of One-handed and no other difference.
fn is_sample_with_copy(register: Register) -> Bool {
  last = register.setups.last() else return false
  added = Setup { ..sample.setups[0], id: last.id, name: "One-handed copy" }
  register == Register { ..sample, setups: sample.setups + [added] }
}

test "a copy has its original's limits and tests, comes last, and counts on every screen" {
  set_time_limit(120s)
  tab = open_tab("/")
  tab.click("Duplicate: One-handed")
  expect tab.is_visible("New play setup") and not tab.is_visible("Delete")
  expect tab.value("Name") == "One-handed copy" and ticked(tab) == ["Two hands", "Motion controls"]
  tab.click("Save")
  expect tab.is_visible("Added “One-handed copy”. It starts with 11 tested sections.")
  expect is_sample_with_copy(saved(tab))
  expect tab.texts(css(".setup strong"))[5] == "One-handed copy"
    and chosen(tab) == ["One-handed copy"]
  expect verdicts(tab)[5] == "Can't finish" and counts(tab)[5] == "7 of 13 passable"
  go_to(tab, "Testing")
  expect tab.is_visible("64 of 78 tested")
  go_to(tab, "Fixes")
  expect tab.texts(
    css("#ranked li:has([aria-label='Preview fix: Pause wheel needs two hands']) .score strong")
  ) == ["+8"]
  expect report(saved(tab)).lines().has("### One-handed copy: Can't finish")
}

test "one Undo takes the whole copy away, and after Redo it's saved and downloaded" {
  set_time_limit(120s)
  tab = open_tab("/")
  copy_one_handed(tab)
  tab.click(each("Undo", "Undo that"))
  expect saved(tab) == sample and verdicts(tab).size == 5 and tab.is_disabled("Undo")
  go_to(tab, "Testing")
  expect tab.is_visible("53 of 65 tested")
  tab.click("Redo")
  tab.reload()
  expect tab.is_visible("64 of 78 tested")
  tab.click("File")
  tab.click("Download the register")
  expect file_format.from_text(tab.downloads()[0].text()) is some(file)
    and is_sample_with_copy(file)
}

test "testing the copy, or deleting the original, leaves the other alone" {
  set_time_limit(120s)
  tab = open_tab("/")
  copy_one_handed(tab)
  open_section(tab, "Sea caves")
  tab.click("Tested with “One-handed copy”")
  expect counts(tab)[5] == "9 of 13 passable" and counts(tab)[0] == "7 of 13 passable"
  tab.click("Close section")
  tab.click(css("li:first-child > .setup"))
  tab.click("Edit setup")
  tab.click("Delete")
  expect counts(tab).size == 5 and counts(tab)[4] == "9 of 13 passable"
}

test "Register offers the next free name, refuses a taken one, and adds nothing on Cancel" {
  set_time_limit(120s)
  tab = open_tab("/")
  copy_one_handed(tab)
  go_to(tab, "Register")
  tab.click("Play setups (6)")
  tab.click("Duplicate: One-handed")
  expect tab.value("Name") == "One-handed copy 2"
  tab.type("Name", "Color-blind")
  tab.click("Save")
  expect tab.texts(css("dialog .alert")) == ["There's already a setup called “Color-blind”."]
  tab.click("Cancel")
  expect tab.is_visible("Play setups (6)") and is_sample_with_copy(saved(tab))
}

test "each row of Register duplicates its own setup, by pointer or keyboard, at any width" {
  set_time_limit(120s)
  tab = open_tab("/?screen=register")
  tab.resize(each(1280, 390), 800)
  tab.click("Play setups (5)")
  expect not tab.overflows_horizontally(css("html"))
  tab.click("Duplicate: Without sound")
  tab.click("Save")
  tab.focus(css(".row-link", text: "Color-blind"))
  for key in ["tab", "enter", "enter"] { tab.press(key) }
  expect tab.is_focused("Duplicate: Color-blind")
  expect tab.texts(css("tbody .row-link"))[5..] == ["Without sound copy", "Color-blind copy"]
  go_to(tab, "Trace")
  expect chosen(tab) == ["Color-blind copy"]
}

test "a copy can be renamed and lose a limit before it's saved" {
  set_time_limit(120s)
  tab = open_tab("/")
  choose_setup(tab, "Low dexterity")
  tab.click("Duplicate: Low dexterity")
  tab.type("Name", "Slow presses")
  tab.click("Long holds")
  tab.click("Save")
  expect tab.is_visible("Added “Slow presses”. It starts with 12 tested sections.")
  expect counts(tab)[5] == "10 of 13 passable"
  expect saved(tab).setups[..5] == sample.setups
    and saved(tab).setups[5].limits == [:mashing, :reflexes]
  go_to(tab, "Plans")
  expect tab.texts(css("#plan-55 .name")) == ["Half a second to parry"]
  expect tab.texts(css("#plan-55 .essential")) == ["Essential for Low dexterity and Slow presses"]
  expect tab.texts(css("#together .size")) == ["4 fixes"]
}

test "a copy that's made during a preview is of the register itself" {
  set_time_limit(120s)
  tab = open_tab("/")
  tab.click("Preview fix: Pause wheel needs two hands")
  copy_one_handed(tab)
  tab.click("End preview")
  expect is_sample_with_copy(saved(tab)) and chosen(tab) == ["One-handed copy"]
  expect verdicts(tab)[5] == "Can't finish" and counts(tab)[5] == "7 of 13 passable"
}

test "a copy that gains a limit starts with no tests, and the form says so first" {
  tab = open_tab("/")
  tab.click("Duplicate: One-handed")
  expect tab.count(css("dialog .alert")) == 0
  tab.click("Speech")
  expect tab.has_text(css("dialog .alert"), "new limit, so the copy starts with no tested sections")
  tab.click("Save")
  expect tab.is_visible("Added “One-handed copy”. It starts with 0 tested sections.")
  expect counts(tab)[5] == "0 of 13 passable" and saved(tab).setups[..5] == sample.setups
}

test "a copy that swaps a limit has no tests to retest, unless the new limit comes off again" {
  tab = open_tab("/")
  choose_setup(tab, "Low dexterity")
  tab.click("Duplicate: Low dexterity")
  tab.click("Quick reactions")
  tab.click("Speech")
  expect tab.has_text(css("dialog .alert"), "the copy starts with no tested sections")
  if each(true, false) {
    tab.click("Save")
    expect tab.is_visible("Added “Low dexterity copy”. It starts with 0 tested sections.")
  } else {
    tab.click("Speech")
    expect tab.count(css("dialog .alert")) == 0
    tab.click("Save")
    expect tab.is_visible(
      "Added “Low dexterity copy”. It starts with 11 tested sections. Test again with “Low dexterity copy”: Keeper's duel."
    )
  }
}

test "a copy that can reach a setting which its original couldn't is told what to test again" {
  tab = open_tab("/")
  tab.click("Duplicate: One-handed")
  tab.click("Two hands")
  tab.click("Save")
  expect tab.is_visible(
    "Added “One-handed copy”. It starts with 9 tested sections. Test again with “One-handed copy”: Pause menu and Clockwork hall."
  )
  expect saved(tab).setups[..5] == sample.setups
}

test "the form follows what another tab does to the original, and the names that it takes" {
  tab = open_with(sample, "/")
  tab.click("Duplicate: One-handed")
  var register = copy sample
  changes.apply(edit register, :copy_setup(51, 56, "One-handed copy", [:two_hands]))
  changes.apply(edit register, :put_setup(51, "One-handed", [:two_hands, :speech]))
  changes.apply(edit register, :set_tested(51, 1, true))
  save_elsewhere(tab, register)
  expect tab.value("Name") == "One-handed copy 2" and ticked(tab) == ["Two hands", "Speech"]
  tab.click("Save")
  expect tab.is_visible("Added “One-handed copy 2”. It starts with 1 tested section.")
  expect saved(tab).setups[..6] == register.setups
}

test "if the original is deleted meanwhile, the form keeps its fields and says what's lost" {
  tab = open_with(sample, "/")
  tab.click("Duplicate: One-handed")
  save_elsewhere(tab, Register { ..sample, setups: sample.setups[1..] })
  expect tab.has_text(css("dialog .alert"), "The original has been deleted")
  tab.click("Save")
  expect tab.is_visible("Added “One-handed copy”. It starts with 0 tested sections.")
  expect saved(tab).setups.size == 5 and saved(tab).setups[4].limits == [:two_hands, :motion]
}

test "the keyboard can duplicate on a phone, even with a section open and the longest name" {
  set_time_limit(120s)
  var register = copy sample
  name = "Long".repeat(25)
  register.setups[0].name = name
  tab = open_with(register, "/")
  tab.resize(320, 740)
  open_section(tab, "Sea caves")
  expect not tab.overflows_horizontally(css("html"))
  tab.focus("Add setup")
  for key in ["tab", "enter", "enter"] { tab.press(key) }
  expect chosen(tab) == ["{name} copy"] and tab.is_focused("Duplicate: {name} copy")
}
