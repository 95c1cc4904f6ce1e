import ./rules/fixtures { add_barrier, add_setting, along, game, random_games, untest }
import ./rules/model { verdict, walked }
import ./rules/planning_games { drawn_game, marked }
import ./sample { sample }

test "the report has each setup's verdict, what's untested and the ranking" {
  var register = game([(1, 2), (2, 3), (3, 4)], 4)
  add_barrier(edit register, 10, :inside(2))
  add_setting(edit register, 20, [3], [10])
  untest(edit register, 3)
  register.barriers[0].notes = "Seen twice.\nBuild 12."
  expect report(register) == """
    # Access report: Test

    ## How far each setup gets

    ### No sound: Can't finish

    Barriers close every route to an ending.

    - Passable sections: 1 of 4
    - S3: Cut off
    - Stopped by “B10” (S2). “W20” would get around it, but it's switched on in S3, which this setup can't get through.
    - Untested: S3

    ## What to fix so that each setup can finish

    ### For No sound: 1 fix

    No plan is shorter.

    1. “B10” (S2). Essential for No sound.

    - No sound: Retest S2. Once that passes: Not confirmed, because other sections are still untested.

    ## Open barriers, by the sections that a fix would unlock

    A section counts once for each setup that gains it.

    ### 1. B10 (+3)

    - Where: S2
    - Demands: Hearing
    - Essential for No sound
    - Notes: Seen twice. Build 12.
    - No sound +3. Passable once retested: S2. Open, pending tests: S3 and S4.

    """
}

fn plans_part(register: Register) -> List<Text> {
  after = report(register).cut_text("can finish\n").1 else panic("it has no plans")
  after.cut_text("## Open").0.lines().filter(line => not line.is_empty()).map(line => "{line}")
}

test "the report has the sample's plans" {
  expect plans_part(sample).filter(line => line.starts_with("#") or line.contains(". “")) == [
    "### All together: 4 fixes",
    "1. “Options aren't narrated” (Options menu). Needed by Without sight.",
    "2. “Pause wheel needs two hands” (Pause menu). Needed by One-handed.",
    "3. “Half a second to parry” (Keeper's duel). Needed by Low dexterity. Essential for Low dexterity.",
    "4. “Gears give no audio cue” (Clockwork hall). Needed by Without sight. Essential for Without sight.",
    "### For One-handed: 1 fix",
    "1. “Pause wheel needs two hands” (Pause menu).",
    "### For Without sound: Needs no fixes",
    "### For Without sight: 2 fixes",
    "1. “Options aren't narrated” (Options menu).",
    "2. “Gears give no audio cue” (Clockwork hall). Essential for Without sight.",
    "### For Color-blind: Needs no fixes",
    "### For Low dexterity: 1 fix",
    "1. “Half a second to parry” (Keeper's duel). Essential for Low dexterity.",
  ]
}

test "the report says which marks leave a setup with no plan" {
  lines = plans_part(marked(sample, ["Half a second to parry", "Mash to reel in"]))
  expect lines[1].ends_with("It leaves out Low dexterity, which has no plan.")
  expect lines[lines.size - 3..] == [
    "### For Low dexterity: No plan",
    "Barriers that are marked “Won't fix” close every route. It would have a plan if the mark came off this one:",
    "- “Half a second to parry” (Won't fix) (Keeper's duel)",
  ]
}

test "a plan whose search was cut short says that a shorter one may exist, and no other does" {
  set_time_limit(120s)
  lines = plans_part(drawn_game(0, 150, 8))
  expect lines[0].starts_with("### All together") and lines[1].contains("A shorter plan may exist")
  expect lines.count(line => line.contains("may exist")) == 1
  expect lines.count(line => line == "No plan is shorter.") == 10
}

test "the report doesn't say that a barred way back stops anyone" {
  var register = game([(1, 2), (2, 3), (2, 1)], 3)
  add_barrier(edit register, 10, along(2, 1))
  expect report(register).lines().filter(line => line.contains("“B10”"))
    == ["- Barred, but there's another way: “B10” (S2 → S1). No setting gets around it."]
}

test "the report has the model's verdict and count for each setup" (seed: u64) {
  for register in random_games(seed) {
    lines = report(register).lines().map(line => "{line}")
    expect lines.filter(line => line.starts_with("### P"))
      == register.setups.map(setup => "### {setup.name}: {verdict(register, setup)}")
    expect lines.filter(line => line.starts_with("- Passable sections")) == register.setups.map(
      setup => "- Passable sections: {walked(register, setup, :tested_only).size} of 7"
    )
  }
}
