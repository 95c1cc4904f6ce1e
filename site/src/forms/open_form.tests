// The register can change while a form is open, by another tab or by a toast's Undo.
import test_tabs { BrowserTab, css, open_tab, role }
import ../helpers { open_record, open_section, open_with, pick, save_elsewhere, saved, verdicts }
import ../rules/fixtures { add_barrier, along, game, random_games }
import ../rules/register { Demand, Link, Register }

with test_tabs

test "renaming a section doesn't bring back a connection that another tab has removed" {
  var register = game([(1, 2), (2, 3)], 3)
  add_barrier(edit register, 10, along(2, 3))
  tab = open_with(register, "/")
  open_section(tab, "S2")
  tab.click("Edit section")

  other = open_tab("/")
  open_section(other, "S3")
  other.click("Edit section")
  other.click("Remove: S2")
  other.click("Save")

  tab.type("Name", "Cave")
  tab.click("Save")
  expect tab.is_visible("Cave: Passable") and verdicts(tab) == ["No route mapped"]
}

test "renaming a section keeps the connections that Undo has brought back meanwhile" {
  tab = open_tab("/")
  open_section(tab, "Smugglers' vault")
  tab.click("Edit section")
  tab.click("Delete")
  open_section(tab, "Sea caves")
  tab.click("Edit section")
  tab.click("Undo that")
  tab.type("Name", "Grotto")
  tab.click("Save")
  expect tab.is_visible("Grotto: Untested") and tab.count(css(".wire")) == 14
  expect tab.texts(css("#barriers-here strong")) == ["Hidden door is found by its echo"]
}

// Two games that have the same ids, and may differ in every field.
fn two_games(number: Int) -> (Register, Register) {
  games = random_games(2)
  var later = Register { ..games[number + 1], game: "Later", start: 2 }
  for edit section in later.sections { section.name.add(" later") }
  for edit barrier in later.barriers {
    barrier.name.add(" later")
    barrier.notes = "Seen again"
  }

  for edit setting in later.settings {
    setting.name.add(" later")
    if setting.places.is_empty() { setting.places.push(1) }
  }

  for edit setup in later.setups {
    setup.name.add(" later")
    setup.limits = Demand.all.filter(it => it is :speech or it == setup.limits[0])
  }

  (games[number], later)
}

test "a form that nobody has touched saves nothing, whatever has changed meanwhile" {
  set_time_limit(120s)
  (earlier, later) = two_games(each(0..3))
  (list, name) = each(
    ("Barriers", "B10"),
    ("Sections", "S1"),
    ("Sections", "S2"),
    ("Settings", "W20"),
    ("Play setups", "P1"),
    ("", ""),
  )

  tab = open_with(earlier, "/?screen=register")
  if list.is_empty() { tab.click("Rename the game") } else { open_record(tab, list, name) }
  save_elsewhere(tab, later)
  tab.click("Save")
  expect tab.count(css("dialog")) == 0 and saved(tab) == later
}

test "a form saves what was changed in it, beside what has changed meanwhile" {
  var register = game([(1, 2), (2, 3), (2, 4), (1, 5), (1, 6)], 3)
  tab = open_with(register, "/?screen=register")
  open_record(tab, "Sections", "S2")
  tab.type("Name", "Mine")
  tab.click("Remove: S3")
  pick(tab, "Leads to", "S5")

  register.sections[1].name = "Theirs"
  register.sections[1].kind = :menu
  register.links.retain(link => link.to != 4)
  register.links.push(Link { from: 2, to: 6 })
  save_elsewhere(tab, register)
  expect tab.value("Kind") == "menu" and tab.is_visible("Remove: S6")
  tab.click("Save")
  section = saved(tab).sections[1]
  expect section.name == "Mine" and section.kind is :menu and saved(tab).exits(2).sorted() == [5, 6]
}

test "a form keeps its fields when its record is deleted meanwhile" {
  var register = game([(1, 2)], 2)
  tab = open_with(register, "/?screen=register")
  open_record(tab, "Play setups", "No sound")
  register.setups.clear()
  save_elsewhere(tab, register)
  expect tab.value("Name") == "No sound" and tab.is_checked("Hearing")
}
