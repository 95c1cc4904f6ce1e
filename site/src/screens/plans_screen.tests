import test_tabs { BrowserTab, css, open_tab, role }
import ../helpers { choose_setup, go_to, open_section, open_with, save_elsewhere, saved, verdicts }
import ../report { report }
import ../rules/file_format
import ../rules/planning_games {
  ferry_game, marked, minigame_game, pause_game, roads_game, tower_game,
}
import ../rules/register { Register }
import ../sample { sample }

with test_tabs

fn open_plans(register: Register) -> BrowserTab { open_with(register, "/?screen=plans") }

fn fixes(tab: BrowserTab, card: Str = "plan-1") -> List<Text> { tab.texts(css("#{card} .name")) }

fn essential(tab: BrowserTab) -> List<Text> { tab.texts(css("li:has(.essential) .name")) }

fn outcomes(tab: BrowserTab, card: Str = "plan-1") -> List<Text> {
  tab.texts(css("#{card} .outcomes li"))
}

fn sizes(tab: BrowserTab) -> List<Text> { tab.texts(css(".size")) }

test "a plan's preview takes the place of any other, and the plan stays as it was" {
  tab = open_plans(minigame_game())
  expect fixes(tab) == ["Roar", "Chant"] and tab.count(css("#together")) == 0
  expect outcomes(tab) == ["Retest Boss. Once that passes: Can finish"]
  go_to(tab, "Fixes")
  tab.click("Preview fix: Rhythm")
  go_to(tab, "Plans")
  expect not tab.is_visible("See the preview on the map")
  tab.click("Preview plan: Deaf")
  expect fixes(tab) == ["Roar", "Chant"] and essential(tab) == ["Roar", "Chant"]
  tab.click("See the preview on the map")
  expect tab.is_visible("Minigame: Blocked") and verdicts(tab) == ["Can finish"]
  expect saved(tab) == minigame_game()
}

test "making a plan's fixes, and then its retests, gives the verdict that it promised" {
  tab = open_plans(tower_game())
  expect fixes(tab) == ["Beep", "Horn"] and essential(tab) == ["Horn"]
  expect outcomes(tab) == ["Retest Options menu, Cave and Tower. Once those pass: Can finish"]
  tab.click("Mark fixed: Horn")
  tab.press_in("Mark fixed: Beep", "enter")
  expect sizes(tab) == ["Needs no fixes"]
  go_to(tab, "Trace")
  expect verdicts(tab) == ["Not confirmed"]
  for section in ["Options menu", "Cave", "Tower"] {
    open_section(tab, section)
    tab.click("Tested with “Deaf”")
  }

  expect verdicts(tab) == ["Can finish"]
}

const without_beep: List<Text> = ["Echo", "Drip", "Bell", "Horn"]

test "Won't fix gives another plan, and is undone, saved and downloaded like any edit" {
  set_time_limit(120s)
  tab = open_plans(tower_game())
  tab.click("Won't fix: Beep")
  expect saved(tab).setups == tower_game().setups
  expect fixes(tab) == without_beep and essential(tab) == without_beep
  expect outcomes(tab) == ["Retest Cave and Tower. Once those pass: Can finish"]
  tab.click("Undo")
  expect fixes(tab) == ["Beep", "Horn"]
  tab.click("Redo")
  tab.reload()
  expect fixes(tab) == without_beep and fixes(tab, card: "marked") == ["Beep"]
  tab.click("File")
  tab.click("Download the register")
  expect file_format.from_text(tab.downloads()[0].text()) == marked(tower_game(), ["Beep"])
  go_to(tab, "Fixes")
  expect tab.has_text(css("#ranked li", showing: "Beep"), "Deaf +2")
  go_to(tab, "Plans")
  tab.click("Take the mark off: Beep")
  expect saved(tab) == tower_game()
}

test "a setup with no plan is told which marks are the cause" {
  tab = open_plans(marked(tower_game(), ["Beep"]))
  tab.click("Won't fix: Horn")
  expect sizes(tab)[0] == "No plan" and fixes(tab) == ["Horn"] and essential(tab) == []
  expect tab.has_text(css("#plan-1"), "It would have a plan if the mark came off this one:")
  go_to(tab, "Fixes")
  expect tab.count(css(".essential")) == 0
  go_to(tab, "Trace")
  open_section(tab, "Tower")
  tab.click("Mark fixed: Horn")
  tab.press_in("Reopen: Horn", "enter")
  expect saved(tab).barriers == marked(tower_game(), ["Beep"]).barriers
  go_to(tab, "Plans")
  expect fixes(tab) == without_beep
}

test "the plan for all says who needs each fix" {
  tab = open_plans(ferry_game())
  expect fixes(tab) == ["Bridge sound 1", "Bridge sound 2"]
  expect fixes(tab, card: "plan-2") == ["Tunnel grip 1", "Tunnel grip 2"]
  expect fixes(tab, card: "together") == ["Oar 1", "Oar 2", "Oar 3"] and essential(tab) == []
  expect tab.texts(css(".needed")) == List.filled_by(3, _ => Text("Needed by Deaf and One-handed"))
  expect outcomes(tab, card: "together") == [
    "Deaf: Retest Ferry. Once that passes: Can finish",
    "One-handed: Retest Ferry. Once that passes: Can finish",
  ]
}

test "a menu behind the barriers is no way around them, and with no route there's no plan" {
  tab = open_plans(pause_game())
  expect fixes(tab) == ["Echo", "Drip"]
  var register = pause_game()
  register.links.retain(link => link.to != 4)
  save_elsewhere(tab, register)
  expect sizes(tab) == ["No route mapped"] and fixes(tab) == [] and outcomes(tab) == []
}

test "Plans gives each of the sample's setups its fewest fixes, and says which are essential" {
  tab = open_tab("/?screen=plans")
  expect sizes(tab) == ["4 fixes", "1 fix", "Needs no fixes", "2 fixes", "Needs no fixes", "1 fix"]
  expect fixes(tab, card: "plan-51") == ["Pause wheel needs two hands"]
  expect fixes(tab, card: "plan-53") == ["Options aren't narrated", "Gears give no audio cue"]
  expect fixes(tab, card: "plan-55") == ["Half a second to parry"]
  expect tab.texts(css("[id^=plan-] .essential"))
    == ["Essential for Without sight", "Essential for Low dexterity"]
  expect tab.texts(css(".outcomes .tone-label")) == List.filled_by(6, _ => Text("Not confirmed"))
}

test "a plan that ends at Not confirmed says why, as does the report, until the rest is tested" {
  set_time_limit(120s)
  retest = "Retest Keeper's duel. Once that passes:"
  unconfirmed = "{retest} Not confirmed, because other sections are still untested"
  tab = open_tab("/?screen=plans")
  expect outcomes(tab, card: "plan-55") == [unconfirmed]
  expect outcomes(tab, card: "together")[2] == "Low dexterity: {unconfirmed}"
  expect report(sample).lines().count(line => line == "- Low dexterity: {unconfirmed}.") == 2
  go_to(tab, "Testing")
  tab.click("Mark tested: First light, Low dexterity")
  go_to(tab, "Plans")
  expect outcomes(tab, card: "plan-55") == ["{retest} Can finish"]
  expect report(saved(tab)).lines().count(line => line == "- Low dexterity: {retest} Can finish.")
    == 2
}

test "the plan for all leaves out a setup that has none, and goes if only one is left" {
  tab = open_tab("/?screen=plans")
  tab.click(css("#plan-55 button", text: "Won't fix"))
  expect tab.texts(css("#together .summary")) == [
    "For One-handed and Without sight. No plan is shorter. It leaves out Low dexterity, which has no plan.",
  ]
  tab.click(css("#plan-53 li:last-child button", text: "Won't fix"))
  expect tab.count(css("#together")) == 0
}

test "49 stages take 52 fixes for each setup and for all ten, and their preview fits a phone" {
  set_time_limit(120s)
  tab = open_plans(roads_game(49))
  expect sizes(tab) == List.filled_by(11, _ => Text("52 fixes")) and essential(tab) == []
  tab.resize(360, 740)
  tab.click("Preview plan: All together")
  expect tab.bounding_box(css(".preview")).height < 200.0
  expect not tab.overflows_horizontally(css("html"))
  tab.click("End preview")
}

test "Trace links to the plan from Can't finish alone, and the keyboard can work the plan" {
  set_time_limit(120s)
  tab = open_tab("/")
  tab.resize(360, 740)
  choose_setup(tab, "Color-blind")
  expect not tab.is_visible("See what to fix, in Plans")
  choose_setup(tab, "Low dexterity")
  tab.press_in("See what to fix, in Plans", "enter")
  expect tab.is_focused(css("#plan-55")) and 0.0 < tab.bounding_box(css("#plan-55")).y < 600.0
  for key in ["tab", "tab", "tab", "enter"] { tab.press(key) }
  expect tab.texts(css("#plan-55 .size")) == ["No plan"] and tab.is_focused(css("#plan-55"))
  for key in ["tab", "enter"] { tab.press(key) }
  expect tab.texts(css("#plan-55 .size")) == ["1 fix"] and tab.is_focused(css("#plan-55"))
  for key in ["tab", "enter", "tab", "enter"] { tab.press(key) }
  expect tab.texts(css(".setup[aria-pressed=true] .tone-label")) == ["Not confirmed"]
}
