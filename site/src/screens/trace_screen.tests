import test_tabs { css, open_tab }

with test_tabs

test "on a phone, what stops a setup comes before the map" {
  set_time_limit(120s)
  tab = open_tab("/")
  tab.resize(390, 800)
  expect tab.texts(css(".banner h2")) == ["One-handed"]
  expect tab.bounding_box(css("#stopping")).y < tab.bounding_box(css(".map-panel")).y
}
