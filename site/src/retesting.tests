// What the page shows and saves when an edit calls for another test.
import test_tabs { BrowserTab, css, open_tab, role, wait }
import ./helpers {
  choose_setup, counts, drawn_as, go_to, open_section, open_with, pick, saved, verdicts,
}
import ./rules/changes
import ./rules/fixing { with_fixed }
import ./rules/fixtures { add_barrier, add_setting, named_game, untest }
import ./rules/register { Register }
import ./sample { sample }
import ./wording { section_name }
import ./rules/file_format

with test_tabs

fn small_game() -> Register {
  var register = named_game(["Title", "Options menu", "Boss", "End"], [(1, 2), (1, 3), (3, 4)])
  add_barrier(edit register, 10, :inside(3))
  register.barriers[0].name = "Roar"
  register
}

fn says(tab: BrowserTab, news: Str) -> Bool { tab.is_visible(news) and tab.is_visible("Undo that") }

test "a score and a preview assume that the retests pass, and say so" {
  tab = open_with(small_game(), "/?screen=fixes")
  expect tab.texts(css(".score strong")) == ["+2"]
  expect tab.texts(css("#ranked dd")) == ["Passable once retested: Boss and End."]
  expect tab.has_text(css("hgroup"), "Scores assume that those retests pass.")
  tab.click("Preview fix: Roar")
  for screen in ["Fixes", "Trace"] {
    go_to(tab, screen)
    expect verdicts(tab) == ["Can finish"] and tab.is_visible("This assumes that the retests pass.")
  }
}

test "a fixed barrier's section is untested until it's ticked, and Undo takes back each step" {
  tab = open_with(small_game(), "/?screen=fixes")
  tab.click("Mark fixed: Roar")
  expect says(tab, "Marked “Roar” as fixed. Test again with “Deaf”: Boss.")
  tab.click("Testing")
  expect tab.count(css("tbody button")) == 1
  expect tab.has_text(css("tbody tr", showing: "Boss"), "Ready to test")

  tab.click("Trace")
  expect tab.is_visible("End: Unconfirmed") and verdicts(tab) == ["Not confirmed"]
  tab.click("Boss: Untested")
  tab.click("Tested with “Deaf”")
  expect verdicts(tab) == ["Can finish"]
  tab.click("Undo")
  tab.click("Undo")
  expect saved(tab) == small_game() and verdicts(tab) == ["Can't finish"]
}

test "a setting that's added as a way around calls for a retest" {
  tab = open_with(small_game(), "/?screen=register")
  tab.click("Settings (0)")
  tab.click("Add setting")
  tab.type("Name", "Captions")
  pick(tab, "Switched on in", "Options menu")
  pick(tab, "Gets around", "Roar (Boss)")
  tab.click("Save")
  expect says(tab, "Test again with “Deaf”: Boss.")
  tab.click("Trace")
  expect tab.is_visible("Boss: Untested") and verdicts(tab) == ["Not confirmed"]
  tab.click("Undo that")
  expect saved(tab) == small_game()
}

test "a setting that's picked in a barrier's form calls for a retest" {
  var register = small_game()
  add_setting(edit register, 20, [2], [])
  register.settings[0].name = "Captions"
  tab = open_with(register, "/")
  open_section(tab, "Boss")
  tab.click("Edit Roar")
  pick(tab, "Settings that get around it", "Captions")
  tab.click("Save")
  expect says(tab, "Test again with “Deaf”: Boss.")
  expect tab.is_visible("Boss: Untested") and verdicts(tab) == ["Not confirmed"]
}

test "deleting a barrier takes no test" {
  tab = open_with(small_game(), "/")
  open_section(tab, "Boss")
  tab.click("Edit Roar")
  tab.click("Delete")
  expect says(tab, "Deleted “Roar”.") and drawn_as(tab, "good").size == 4
}

fn tests_lost(after: Register) -> List<Text> {
  sample.setups.flat_map(setup => {
    kept = after.setup(setup.id)?.tested else []
    setup.tested
      .filter(id => not kept.has(id))
      .map(id => "{setup.name}: {section_name(sample, id)}")
  })
}

test "a fix to a menu also takes the test of a section that its setting opens" {
  tab = open_tab("/?screen=fixes")
  tab.click("Mark fixed: Pause wheel needs two hands")
  expect says(
    tab,
    "Marked “Pause wheel needs two hands” as fixed. Test again with “One-handed”: Pause menu and Clockwork hall.",
  )
  expect tests_lost(saved(tab)) == ["One-handed: Pause menu", "One-handed: Clockwork hall"]
  expect verdicts(tab)[0] == "Not confirmed"
}

test "a fix takes no test from a setup that already had a way around" {
  tab = open_tab("/?screen=fixes")
  tab.click("Mark fixed: Bell order is a sound-only clue")
  expect says(tab, "Marked “Bell order is a sound-only clue” as fixed.")
  expect tests_lost(saved(tab)).is_empty()
}

test "a fix on a side path leaves the game finishable" {
  tab = open_tab("/?screen=fixes")
  tab.click("Mark fixed: Hidden door is found by its echo")
  choose_setup(tab, "Without sound")
  expect tab.is_visible("Sea caves: Untested") and tab.is_visible("Smugglers' vault: Unconfirmed")
  expect verdicts(tab)[1] == "Can finish"
}

test "each setup is named with its own retests, for longer than other news" {
  var register = small_game()
  changes.apply(edit register, :put_setup(2, "Mute", [:hearing, :speech]))
  register.setups[1].tested = [3, 4]
  add_barrier(edit register, 11, :inside(4), demand: :speech)
  add_barrier(edit register, 12, :inside(2))
  add_setting(edit register, 20, [2], [10, 11])
  tab = open_with(register, "/?screen=fixes")
  tab.click("Mark fixed: B12")
  wait(15s)
  expect says(
    tab,
    "Marked “B12” as fixed. Test again with “Deaf”: Options menu and Boss. Test again with “Mute”: Boss and End.",
  )
}

test "a fix takes a test that another tab has just recorded" {
  var register = small_game()
  untest(edit register, 3)
  (first, second) = (open_with(register, "/?screen=fixes"), open_tab("/?screen=testing"))
  second.click("Mark tested: Boss, Deaf")
  first.click("Mark fixed: Roar")
  expect says(first, "Marked “Roar” as fixed. Test again with “Deaf”: Boss.")
  expect second.is_visible("Mark tested: Boss, Deaf")
}

test "opening a file in which a barrier is fixed takes no test" {
  fixed = with_fixed(small_game(), [10])
  tab = open_with(small_game(), "/")
  tab.click("File")
  tab.click("Open a register…")
  tab.add_file("fixed.json", "application/json", file_format.to_text(fixed).bytes)
  tab.drop_files(css(".drop-zone"), ["fixed.json"])
  tab.click("Replace")
  expect saved(tab) == fixed and verdicts(tab) == ["Can finish"]
}

fn take_off(tab: BrowserTab, setup: Str, limit: Str) {
  choose_setup(tab, setup)
  tab.click("Edit setup")
  tab.click(limit)
  tab.click("Save")
}

test "a copy without the limit that stopped its original can't finish until that's retested" {
  set_time_limit(120s)
  tab = open_tab("/")
  choose_setup(tab, "Low dexterity")
  tab.click("Duplicate: Low dexterity")
  tab.click("Quick reactions")
  tab.click("Save")
  expect tab.is_visible("Keeper's duel: Untested")
  expect says(
    tab,
    "Added “Low dexterity copy”. It starts with 11 tested sections. Test again with “Low dexterity copy”: Keeper's duel.",
  )
  expect verdicts(tab)[5] == "Not confirmed" and counts(tab)[5] == "10 of 13 passable"

  open_section(tab, "First light")
  tab.click("Tested with “Low dexterity copy”")
  expect verdicts(tab)[5] == "Not confirmed"
  open_section(tab, "Keeper's duel")
  tab.click("Tested with “Low dexterity copy”")
  expect verdicts(tab)[5] == "Can finish" and counts(tab)[5] == "12 of 13 passable"
  expect saved(tab).setups[..5] == sample.setups
}

test "taking a limit off takes the tests where it stopped the setup, and one Undo restores both" {
  set_time_limit(120s)
  tab = open_tab("/")
  take_off(tab, "One-handed", "Two hands")
  expect says(tab, "Test again with “One-handed”: Pause menu and Clockwork hall.")
  expect tests_lost(saved(tab)) == ["One-handed: Pause menu", "One-handed: Clockwork hall"]
  expect verdicts(tab)[0] == "Not confirmed" and counts(tab)[0] == "7 of 13 passable"
  kept = saved(tab).setups[0].tested
  tab.click("Undo")
  expect saved(tab) == sample and verdicts(tab)[0] == "Can't finish"

  tab.click("Duplicate: One-handed")
  tab.click("Two hands")
  tab.click("Save")
  expect kept.size == 9 and saved(tab).setups[5].tested == kept
}

test "a limit that barred a connection takes the test of the section that it leaves" {
  tab = open_tab("/")
  take_off(tab, "Without sound", "Hearing")
  expect tests_lost(saved(tab)) == ["Without sound: Sea caves"]
  expect verdicts(tab)[1] == "Can finish" and counts(tab)[1] == "11 of 13 passable"
}

test "a limit takes its test even if another barrier still blocks the section" {
  tab = open_tab("/")
  take_off(tab, "Without sight", "Color vision")
  expect tests_lost(saved(tab)) == ["Without sight: Clockwork hall"]
}

test "a limit whose barrier was worked around takes no test" {
  tab = open_tab("/")
  take_off(tab, "Low dexterity", "Long holds")
  expect saved(tab).setups[4].limits == [:mashing, :reflexes] and tests_lost(saved(tab)).is_empty()
}

test "changing a barrier's demand is a correction, and takes no test" {
  tab = open_tab("/")
  choose_setup(tab, "Low dexterity")
  open_section(tab, "Keeper's duel")
  tab.click("Edit Half a second to parry")
  tab.click("Speech")
  tab.click("Save")
  expect tests_lost(saved(tab)).is_empty() and counts(tab)[4] == "11 of 13 passable"
}
