import test_tabs { css, open_tab }
import ../helpers { choose_setup, drawn_as, open_section, verdicts }

with test_tabs

test "recording a test confirms the section and what lies beyond it, for that setup alone" {
  tab = open_tab("/")
  open_section(tab, "Sea caves")
  expect tab.texts(css(".banner .tone-label")) == ["Untested"]
  tab.click("Tested with “One-handed”")
  expect tab.texts(css(".banner .tone-label")) == ["Passable"]
  expect drawn_as(tab, "good").has("Smugglers' vault")
  choose_setup(tab, "Without sight")
  expect not tab.is_checked("Tested with “Without sight”")
}

test "fixing the pause menu brings its setting within reach, but doesn't vouch for the duel" {
  tab = open_tab("/")
  open_section(tab, "Pause menu")
  expect tab.texts(css("#settings-here .setting"))
    == ["Sound captions", "Remap controls", "Toggle holds", "Shape markers"]
  tab.click("Mark fixed: Pause wheel needs two hands")
  tab.click("Tested with “One-handed”")
  tab.click("Clockwork hall: Untested")
  tab.click("Tested with “One-handed”")
  expect drawn_as(tab, "good").has("Clockwork hall")
  expect drawn_as(tab, "unknown") == ["Sea caves", "Keeper's duel"]
  expect verdicts(tab)[0] == "Not confirmed"
  open_section(tab, "Pause menu")
  tab.click("Reopen: Pause wheel needs two hands")
  expect verdicts(tab)[0] == "Can't finish"
}

test "the focus goes to the section's panel, and comes back on Escape" {
  tab = open_tab("/")
  tab.press_in("Bell tower: Passable", "enter")
  expect tab.is_focused(css("h2", text: "Bell tower"))
  expect tab.texts(css("#barriers-here p")) == ["It doesn't affect this setup."]
  tab.press("escape")
  expect tab.is_focused("Bell tower: Passable") and tab.is_visible("Stopped by")
}

test "the panel's links walk the map" {
  tab = open_tab("/")
  open_section(tab, "Bell tower")
  expect tab.texts(css("#entries-here li")) == ["Cliff path", "Sea caves"]
  tab.click(css("#exits-here button"))
  expect tab.is_focused(css("h2", text: "Clockwork hall"))
  expect tab.texts(css(".banner .tone-label")) == ["Blocked"]
}

test "a barrier on a way out is listed with the section that it leaves" {
  tab = open_tab("/")
  open_section(tab, "Sea caves")
  expect tab.texts(css("#barriers-here strong")) == ["Hidden door is found by its echo"]
}

test "a previewed barrier that's fixed and then reopened is really open" {
  tab = open_tab("/")
  open_section(tab, "Pause menu")
  tab.click("Preview fix: Pause wheel needs two hands")
  tab.click("Mark fixed: Pause wheel needs two hands")
  tab.click("Reopen: Pause wheel needs two hands")
  expect tab.is_visible("Pause menu: Blocked")
}

test "a section's panel gives its standing, and says what that means" {
  (name, standing, sentence) = each(
    ("Bell tower", "Passable", "It has been tested, and so has a way to it."),
    (
      "Smugglers' vault",
      "Unconfirmed",
      "It has been tested, but the way to it, or to a setting that it needs, hasn't.",
    ),
    (
      "Sea caves",
      "Untested",
      "No known barrier is in the way, but it hasn't been tested with this setup.",
    ),
    ("Pause menu", "Blocked", "No known barrier keeps this setup out, but one inside stops it."),
    ("First light", "Cut off", "Every way to it is closed by a barrier."),
  )

  tab = open_tab("/")
  open_section(tab, name)
  expect tab.texts(css(".banner .tone-label")) == [standing]
    and tab.texts(css(".banner p")) == [sentence]
}
