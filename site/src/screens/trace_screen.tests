import test_tabs { css, open_tab }
import ../helpers { open_with }
import ../rules/fixtures { add_barrier, game }

with test_tabs

test "on a phone, what stops a setup comes before the map" {
  set_time_limit(120s)
  tab = open_tab("/")
  tab.resize(390, 800)
  expect tab.texts(css(".banner h2")) == ["One-handed"]
  expect tab.bounding_box(css("#stopping")).y < tab.bounding_box(css(".map-panel")).y
}

test "in any window, the findings are beside the map or before it, for a keyboard too" {
  set_time_limit(120s)
  length = each(2, 36)
  var register = game(List.filled_by(length - 1, at => (at + 1, at + 2)), length)
  add_barrier(edit register, 100, :inside(length))
  tab = open_with(register, "/")
  for width in [1360, 390, 800, 799, 1099, 320] {
    tab.resize(width, 800)
    (findings, map) = (tab.bounding_box(css(".side-panel")), tab.bounding_box(css(".map-panel")))
    expect findings.y <= map.y and not findings.overlaps(map)
    expect tab.bounding_box(css("#stopping h3")).y < 700.0

    // Tab and a screen reader come to them in the order in which they're drawn.
    expect tab.count(css(".side-panel ~ .map-panel")) == if findings.y < map.y { 1 } else { 0 }
  }
}

test "on a phone, a section's panel is shown as it opens, and the findings come back after it" {
  set_time_limit(120s)
  tab = open_tab("/")
  tab.resize(390, 800)
  tab.click("Harbor town: Passable")
  expect 50.0 < tab.bounding_box(css("h2", text: "Harbor town")).y < 740.0
  tab.click("Close section")
  expect 50.0 < tab.bounding_box("Harbor town: Passable").y < 740.0 and tab.is_visible("Stopped by")
}
