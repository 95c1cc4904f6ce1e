import test_tabs { BoundingBox, BrowserTab, css, open_tab, wait }
import ../helpers { choose_setup, drawn_as, holds, is_seen, open_with, resize_window }
import ../rules/fixtures { game, hub_game }

with test_tabs

fn wires(tab: BrowserTab) -> List<Int> {
  ["open", "unconfirmed", "barred", "not_reached"].map(
    it => tab.count(css(".wire[data-crossing={it}]"))
  )
}

test "the map shows how each section and connection stands for one-handed play" {
  tab = open_tab("/")
  expect drawn_as(tab, "good") == [
    "Title screen", "Options menu", "The shipwreck", "Harbor town", "Fishing contest", "Cliff path",
    "Bell tower",
  ]
  expect drawn_as(tab, "unknown") == ["Sea caves"]
  expect drawn_as(tab, "maybe") == ["Smugglers' vault"]
  expect drawn_as(tab, "bad") == ["Pause menu", "Clockwork hall"]
  expect drawn_as(tab, "dim") == ["Keeper's duel", "First light"]
  expect wires(tab) == [9, 3, 0, 2]
  expect tab.count(css(".map .token")) == 3
  expect tab.attribute(css(".map .token[data-tone=good]"), "data-tip")
    == "Rowing needs both triggers"
}

test "choosing another setup traces that one" {
  tab = open_tab("/")
  choose_setup(tab, "Without sound")
  expect drawn_as(tab, "good").size == 12 and drawn_as(tab, "dim") == ["Smugglers' vault"]
  expect wires(tab) == [12, 0, 1, 1]
  expect tab.attribute(css(".on-wire .token[data-tone=bad]"), "data-tip")
    == "Hidden door is found by its echo"
}

test "a barred connection and its token are drawn between their own two sections" {
  set_time_limit(120s)
  tab = open_tab("/")
  choose_setup(tab, "Without sound")
  caves = tab.bounding_box("Sea caves: Passable")
  vault = tab.bounding_box("Smugglers' vault: Cut off")
  expect caves.width > 100.0 and caves.y + caves.height < vault.y

  head = tab.bounding_box(css(".wire[data-crossing=barred] .head"))
  expect vault.x < head.x < vault.x + vault.width and (head.y + head.height - vault.y).abs() < 2.0
  token = tab.bounding_box(css(".on-wire"))
  expect caves.y + caves.height < token.y + token.height / 2.0 < vault.y
  expect caves.x < token.x < caves.x + caves.width
}

test "however wide a map is, it can be zoomed until it's readable, even on a phone" {
  set_time_limit(120s)

  // Levels that each lead to a section of their own share no lanes, so that map can't be narrow.
  (levels, leading_on) = each((1, 0), (30, 0), (100, 0), (90, 90))
  links =
    List.filled_by(levels, at => (1, at + 2)) + List.filled_by(leading_on, at => (at + 2, at + 200))
  tab = open_with(game(links, 2), "/")
  tab.resize(each(360, 1280), 800)
  zoom_in(tab, 9)
  section = tab.bounding_box("S1: Passable")
  name = tab.bounding_box(css("#section-1 .name"))
  expect section.width > 120.0 and name.height > 12.0 and name.width > 24.0
  expect tab.bounding_box(css(".frame")).height > 200.0
  expect not tab.overflows_horizontally(css("html"))
}

test "a hub's map can be read as it first appears" {
  set_time_limit(120s)
  tab = open_with(hub_game(14), "/")
  tab.resize(1360, 900)
  frame = tab.bounding_box(css(".frame"))
  sections = tab.bounding_boxes(css(".node"))
  expect sections.size == 18 and sections.all(section => holds(frame, section))

  // A name's line is 1.15 times as tall as its type.
  expect tab.bounding_boxes(css(".node .name")).all(name => name.height >= 12.0 * 1.15)
  expect not tab.overflows_horizontally(css("html"))
}

fn zoom_in(tab: BrowserTab, times: Int) {
  for _ in 0..times { tab.press_in("Zoom in", "enter") }
  wait(1s)
}

// The map takes a moment to get there.
fn comes_into_view(tab: BrowserTab, window: BoundingBox) -> Bool {
  wait(1s)
  is_seen(tab, css(".node:focus"), window, frame: ".frame")
}

test "Tab brings each section of a zoomed map into view, forward and back" {
  set_time_limit(120s)
  tab = open_with(hub_game(14), "/")
  window = resize_window(tab, 1360, 900)
  zoom_in(tab, 4)
  tab.focus("Title: Passable")
  for key in ["tab", "shift+tab"] {
    for _ in 0..17 {
      tab.press(key)
      expect comes_into_view(tab, window)
    }
  }

  expect tab.is_focused("Title: Passable") and tab.bounding_box("Title: Passable").width > 400.0
}

test "however a section gets the focus, it's in view, at any zoom and in any window" {
  set_time_limit(120s)
  (width, height) = each((390, 800), (1360, 600))
  tab = open_tab("/")
  window = resize_window(tab, width, height)
  tab.click("Preview fix: Pause wheel needs two hands")
  zoom_in(tab, each(0, 1, 3))
  for section in [13, 1, 5, 8] {
    tab.focus(css("#section-{section}"))
    expect comes_into_view(tab, window)
  }

  // Closing a section's panel gives the focus to that section, which may not be the one it left.
  tab.press("enter")
  tab.click(css("#exits-here button", text: "Bell tower"))
  tab.click(css("#exits-here button"))
  tab.click("Close section")
  expect tab.is_focused(css("#section-11"))
  expect comes_into_view(tab, window)
}

test "a zoomed map doesn't move from under the pointer as a section is pressed" {
  set_time_limit(120s)
  tab = open_with(hub_game(14), "/")
  tab.resize(1360, 900)
  zoom_in(tab, 1)
  before = tab.bounding_box("World 6: Passable")
  tab.point_at("World 6: Passable", 20.0, 20.0)
  tab.pointer_down()
  wait(1s)
  expect tab.bounding_box("World 6: Passable") == before
  tab.pointer_up()
  expect tab.is_focused(css("h2", text: "World 6"))
  tab.tap("World 11: Passable")
  expect tab.is_focused(css("h2", text: "World 11"))
}

test "the page scrolls to where a section ends up, on a zoomed map that's many windows tall" {
  set_time_limit(120s)
  tab = open_with(game(List.filled_by(40, at => (at + 1, at + 2)), 41), "/")
  window = resize_window(tab, 1360, 900)
  zoom_in(tab, 2)
  for section in [1, 30, 41, 12] {
    tab.focus(css("#section-{section}"))
    expect comes_into_view(tab, window)
  }
}
