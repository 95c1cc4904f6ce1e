import test_tabs { css, open_tab }

with test_tabs

test "a first visit shows how far each of the sample's setups gets" {
  tab = open_tab("/")
  expect tab.texts(css(".setup strong"))
    == ["One-handed", "Without sound", "Without sight", "Color-blind", "Low dexterity"]
  expect tab.texts(css(".setup .mark"))
    == ["Can't finish", "Can finish", "Can't finish", "Not confirmed", "Can't finish"]
  expect tab.texts(css(".setup small")) == [7, 12, 1, 10, 10].map(count => "{count} of 13 passable")
  expect tab.count(css(".setup[aria-pressed=true] i[data-tone=good]")) == 7
  expect tab.count(css(".setup[aria-pressed=true] i[data-tone=bad]")) == 2
}
