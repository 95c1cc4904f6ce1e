import test_tabs { css, open_tab, role }
import ./helpers { counts, go_to, verdicts }

with test_tabs

test "a first visit shows how far each of the sample's setups gets" {
  tab = open_tab("/")
  expect tab.texts(css(".setup strong"))
    == ["One-handed", "Without sound", "Without sight", "Color-blind", "Low dexterity"]
  expect verdicts(tab)
    == ["Can't finish", "Can finish", "Can't finish", "Not confirmed", "Can't finish"]
  expect counts(tab) == [7, 12, 1, 10, 10].map(count => "{count} of 13 passable")
  expect tab.count(css(".setup[aria-pressed=true] i[data-tone=good]")) == 7
  expect tab.count(css(".setup[aria-pressed=true] i[data-tone=bad]")) == 2
}

test "every screen fits a phone" {
  set_time_limit(120s)
  tab = open_tab("/")
  tab.resize(360, 740)
  for screen in ["Trace", "Fixes", "Plans", "Testing", "Register"] {
    go_to(tab, screen)
    expect not tab.overflows_horizontally(css("html"))
  }
}

test "another screen opens at its top, and Back returns to the last" {
  set_time_limit(120s)
  tab = open_tab("/?screen=fixes")
  tab.scroll_by(css("h1"), 0.0, 600.0)
  tab.click("Testing")
  expect tab.bounding_box(css("h1")).y > 50.0
  tab.back()
  expect tab.is_visible("Which fix opens the most")
}

test "random clicks and keys never break the page" {
  set_time_limit(120s)
  tab = open_tab("/?screen={each("trace", "plans", "register")}")
  tab.run_random_steps(60)
}
