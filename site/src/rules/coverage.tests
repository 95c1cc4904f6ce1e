import ./fixtures { add_barrier, game, untest }

test "the test that confirms the most comes first, and those out of reach come last" {
  var register = game([(1, 2), (1, 3), (3, 4), (4, 5), (5, 6), (6, 7)], 7)
  add_barrier(edit register, 10, :inside(6))
  for section in [2, 3, 5, 7] { untest(edit register, section) }
  expect missing_tests(register).map(missing => (missing.section, missing.access, missing.confirms))
    == [(3, :ready, 2), (2, :ready, 1), (5, :later, 0), (7, :out_of_reach, 0)]
}

test "testing a section with a known barrier confirms nothing" {
  var register = game([(1, 2)], 2)
  add_barrier(edit register, 10, :inside(2))
  untest(edit register, 2)
  expect missing_tests(register)
    == [MissingTest { setup: 1, section: 2, access: :ready, confirms: 0 }]
}
