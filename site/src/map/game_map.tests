import test_tabs { BrowserTab, css, open_tab }

with test_tabs

fn named(tab: BrowserTab, tone: Str) -> List<Text> {
  tab.texts(css(".node[data-tone={tone}] .name"))
}

fn wires(tab: BrowserTab) -> List<Int> {
  ["open", "unconfirmed", "barred", "not_reached"].map(
    it => tab.count(css(".wire[data-crossing={it}]"))
  )
}

test "the map shows how each section and connection stands for one-handed play" {
  tab = open_tab("/")
  expect named(tab, "good") == [
    "Title screen", "Options menu", "The shipwreck", "Harbor town", "Fishing contest", "Cliff path",
    "Bell tower",
  ]
  expect named(tab, "unknown") == ["Sea caves"]
  expect named(tab, "maybe") == ["Smugglers' vault"]
  expect named(tab, "bad") == ["Pause menu", "Clockwork hall"]
  expect named(tab, "dim") == ["Keeper's duel", "First light"]
  expect wires(tab) == [9, 3, 0, 2]
  expect tab.count(css(".map .pip")) == 3
  expect tab.attribute(css(".map .pip[data-tone=good]"), "data-tip") == "Rowing needs both triggers"
}

test "choosing another setup traces that one" {
  tab = open_tab("/")
  tab.click(css(".setup", showing: "Without sound"))
  expect named(tab, "good").size == 12 and named(tab, "dim") == ["Smugglers' vault"]
  expect wires(tab) == [12, 0, 1, 1]
  expect tab.attribute(css(".on-wire .pip[data-tone=bad]"), "data-tip")
    == "Hidden door is found by its echo"
}
