import test_tabs { BrowserTab, becomes_true, css, open_tab, role }
import ./helpers { verdicts }
import ./rules/fixtures { add_barrier, game }

with test_tabs

fn choose(tab: BrowserTab, item: Str) {
  tab.click("File")
  tab.click(item)
}

fn drop(tab: BrowserTab, name: Str, bytes: [u8]) {
  tab.add_file(name, "application/json", bytes)
  tab.drop_files(css(".drop-zone"), [name])
}

test "a game is built up from nothing until it can be finished" {
  set_time_limit(120s)
  tab = open_tab("/")
  tab.click("Start your own")
  tab.type("Name", "Pong")
  tab.click("Save")
  tab.click("Add a play setup")
  tab.type("Name", "Muted")
  tab.click("Save")
  tab.click("Add a section")
  tab.type("Name", "Title")
  tab.click("Save")
  expect verdicts(tab) == ["No route mapped"] and not tab.is_visible("Start your own")
  tab.click("Tested with “Muted”")
  tab.click("Add next section")
  tab.type("Name", "Match point")
  tab.type("Kind", "Ending")
  tab.click("Save")
  expect verdicts(tab) == ["Not confirmed"]
  tab.click("Tested with “Muted”")
  expect verdicts(tab) == ["Can finish"]
}

test "every screen has something to say about an empty register" {
  tab = open_tab("/")
  choose(tab, "New register")
  tab.click("Cancel")
  tab.click("Fixes")
  expect tab.is_visible("There are no open barriers to rank.")
  tab.click("Plans")
  expect tab.is_visible("There are no play setups to plan for.")
  tab.click("Testing")
  expect tab.is_visible("0 of 0 tested")
  tab.click("Register")
  expect tab.is_visible("No barrier has been recorded yet.")
}

test "a downloaded register opens in another browser, without its preview" {
  set_time_limit(120s)
  tab = open_tab("/?screen=fixes")
  tab.click("Mark fixed: Half a second to parry")
  tab.click("Preview fix: Pause wheel needs two hands")
  choose(tab, "Download the register")
  file = tab.downloads()[0]
  expect file.name == "The Drowned Lighthouse.json"

  other = open_tab("/?screen=fixes", browser: "colleague")
  other.click("Preview fix: Two levers must be pulled at once")
  choose(other, "Open a register…")
  drop(other, file.name, file.body)
  expect other.count(css("dialog")) == 0
  expect verdicts(other)
    == ["Can't finish", "Can finish", "Can't finish", "Not confirmed", "Not confirmed"]
}

test "a file that isn't a register changes nothing" {
  set_time_limit(120s)
  tab = open_tab("/")
  choose(tab, "Open a register…")
  drop(tab, "scores.json", `{"game": "Chess"}`.bytes)
  expect tab.has_text(role(:alert), "“scores.json” isn't a register")
  tab.click("Cancel")
  expect verdicts(tab).size == 5 and tab.is_disabled("Undo")
}

test "work isn't replaced without a question, and Undo brings it back" {
  tab = open_tab("/?screen=testing")
  tab.click("Mark tested: Sea caves, One-handed")
  choose(tab, "Load the sample")
  tab.click("Cancel")
  expect tab.is_visible("54 of 65 tested")
  choose(tab, "Load the sample")
  tab.click("Replace")
  expect tab.is_visible("53 of 65 tested")
  tab.click("Undo")
  expect tab.is_visible("54 of 65 tested")
}

test "a report is of the game as it is, even during a preview" {
  tab = open_tab("/?screen=fixes")
  tab.click("Preview fix: Pause wheel needs two hands")
  choose(tab, "Download a report")
  lines = tab.downloads()[0].body.utf8_lossy().lines().map(line => "{line}")
  expect lines.has("### One-handed: Can't finish")
  expect lines.has("### 3. Pause wheel needs two hands (+4)")
}

// The first fits in a browser's storage, which counts characters and not bytes. The second doesn't,
// and the page then tells the person to download it.
test "a register opens again from its download, whether or not the browser had room for it" {
  set_time_limit(240s)
  (letter, count) = each(("音", 1_700_000), ("a", 5_500_000))
  var register = game([(1, 2)], 2)
  add_barrier(edit register, 10, :inside(2))
  register.barriers[0].notes = letter.repeat(count)
  text = file_format.to_text(register)

  tab = open_tab("/")
  choose(tab, "Open a register…")
  drop(tab, "Test.json", text.bytes)
  expect becomes_true(10s, () => verdicts(tab) == ["Can't finish"])
  choose(tab, "Download the register")
  is_same = tab.downloads()[0].body == text.bytes
  expect is_same
}
