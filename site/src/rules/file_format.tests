import ./fixtures { Step, game, generated }
import ./register { Link }

test "a register reads back as it was written" (steps: List<Step>) {
  register = generated(steps)
  expect from_text(to_text(register)) == register
}

test "other JSON isn't a register" {
  expect from_text(each("", "\{}", "[]", `{"game": "Chess"}`)) is none
}

test "a register with a loose end or a repeated id is refused" {
  whole = game([(1, 2)], 2)
  expect from_text(to_text(Register { ..whole, links: [Link { from: 1, to: 9 }] })) is none
  expect from_text(to_text(Register { ..whole, setups: whole.setups + whole.setups })) is none
}
