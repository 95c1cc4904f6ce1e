import ./rules/fixtures { add_barrier, add_setting, game, random_games, untest }
import ./rules/model { verdict, walked }

test "the report has each setup's verdict, what's untested and the ranking" {
  var register = game([(1, 2), (2, 3), (3, 4)], 4)
  add_barrier(edit register, 10, :inside(2))
  add_setting(edit register, 20, [3], [10])
  untest(edit register, 3)
  register.barriers[0].notes = "Seen twice.\nBuild 12."
  expect report(register) == """
    # Access report: Test

    ## How far each setup gets

    ### No sound: Can't finish

    Barriers close every route to an ending.

    - Passable sections: 1 of 4
    - S3: Cut off
    - Stopped by “B10” (S2). “W20” would get around it, but it's switched on in S3, which this setup can't get through.
    - Untested: S3

    ## Open barriers, by the sections that a fix would unlock

    A section counts once for each setup that gains it.

    ### 1. B10 (+3)

    - Where: S2
    - Demands: Hearing
    - Notes: Seen twice. Build 12.
    - No sound +3. Passable at once: S2. Open, pending tests: S3 and S4.

    """
}

test "the report has the model's verdict and count for each setup" (seed: u64) {
  for register in random_games(seed) {
    lines = report(register).lines().map(line => "{line}")
    expect lines.filter(line => line.starts_with("### P"))
      == register.setups.map(setup => "### {setup.name}: {verdict(register, setup)}")
    expect lines.filter(line => line.starts_with("- Passable sections")) == register.setups.map(
      setup => "- Passable sections: {walked(register, setup, :tested_only).size} of 7"
    )
  }
}

test "a button's name in angle brackets isn't taken for a tag, and so hidden" {
  var register = game([(1, 2)], 2)
  add_barrier(edit register, 10, :inside(2))
  register.barriers[0].name = "Mash <A> and *B*"
  expect report(register).lines().has(`### 1. Mash \<A\> and \*B\* (+1)`)
}
