import ./rules/fixtures { add_barrier, add_setting, game, untest }

test "the report has each setup's verdict, what's untested and the ranking" {
  var register = game([(1, 2), (2, 3), (3, 4)], 4)
  add_barrier(edit register, 10, :inside(2))
  add_setting(edit register, 20, [3], [10])
  untest(edit register, 3)
  register.barriers[0].notes = "Seen twice.\nBuild 12."
  expect report(register) == """
    # Access report: Test

    ## How far each setup gets

    ### No sound: Can't finish

    Barriers close every route to an ending.

    - Passable sections: 1 of 4
    - S3: Cut off
    - Stopped by “B10” (S2). “W20” would get around it, but it's switched on in S3, which this setup can't get through.
    - Untested: S3

    ## Open barriers, by the sections that a fix would unlock

    A section counts once for each setup that gains it.

    ### 1. B10 (+3)

    - Where: S2
    - Demands: Hearing
    - Notes: Seen twice. Build 12.
    - No sound +3. Passable at once: S2. Open, pending tests: S3 and S4.

    """
}
