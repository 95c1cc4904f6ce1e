import test_tabs { css }
import ./helpers { counts, open_section, open_with, verdicts }
import ./rules/register { Barrier, Demand, Id, Link, Register, Section, Setting, Setup, Workaround }

with test_tabs

const length = 150

// Ids are as large as those that the page hands out.
fn id(number: Int) -> Id { (1 << 49) + number }

// A chain of chapters with two barriers in each, which a setting at the start gets around, except
// in every tenth chapter from the 100th on. The connections are listed last first, which makes the
// most work for a trace.
fn large_game() -> Register {
  sections = List.filled_by(length, at => Section {
    id: id(at),
    name: "Chapter {at + 1}.",
    kind: if at == length - 1 { :ending } else { :play },
  })

  barriers = List.filled_by(2 * (length - 1), at => Barrier {
    id: id(at),
    name: "Barrier {at}",
    spot: :inside(id(at / 2 + 1)),
    demand: Demand.all[at % 10],
  })

  Register {
    game: "Epic",
    start: id(0),
    sections,
    links: List.filled_by(length - 1, at => Link { from: id(at), to: id(at + 1) }).reversed(),
    barriers,
    settings: [Setting { id: 1, name: "Assist", places: [id(0)] }],
    workarounds: barriers
      .filter(it => it.id < id(196) or (it.id - id(196)) % 20 > 1)
      .map(it => Workaround { setting: 1, barrier: it.id }),
    setups: List.filled_by(10, at => Setup {
      id: at,
      name: "Setup {at}",
      limits: [Demand.all[at], Demand.all[(at + 3) % 10], Demand.all[(at + 6) % 10]],
      tested: sections.map(it => it.id),
    }),
  }
}

test "a game of 150 sections, 298 barriers and 10 setups is traced and ranked" {
  set_time_limit(120s)
  tab = open_with(large_game(), "/")
  expect counts(tab)[0] == "99 of 150 passable"
  open_section(tab, "Chapter 50.")
  expect verdicts(tab).count(verdict => verdict == "Can finish") == 4
  tab.click("Tested with “Setup 0”")
  expect counts(tab)[0] == "49 of 150 passable"
  tab.click("Fixes")
  expect tab.texts(css(".score strong")) == ["+30", "+30"]
  tab.click("Testing")
  expect tab.has_text(css("tbody tr"), "50 sections")
}

test "a setup of a large game is duplicated with all of its 150 tests" {
  set_time_limit(120s)
  tab = open_with(large_game(), "/")
  tab.click("Duplicate: Setup 0")
  tab.click("Save")
  expect tab.is_visible("Added “Setup 0 copy”. It starts with 150 tested sections.")
  expect counts(tab)[10] == "99 of 150 passable"
}

test "news of hundreds of retests fits a phone" {
  set_time_limit(120s)
  var register = large_game()
  register.barriers[0] = Barrier { ..register.barriers[0], spot: :inside(id(0)), name: "Gate" }
  tab = open_with(register, "/?screen=fixes")
  tab.resize(390, 800)
  tab.click("Mark fixed: Gate")
  expect tab.has_text(
    css(".toast"),
    "Test again with “Setup 7”: Chapter 1., Chapter 3., Chapter 5.",
  )
  (toast, undo) = (tab.bounding_box(css(".toast")), tab.bounding_box("Undo that"))
  expect 400.0 < toast.y < undo.y < 780.0
}
