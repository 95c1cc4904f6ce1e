import ./fixtures { Step, game, generated }
import ./register { Link }

test "a register reads back as it was written" (steps: List<Step>) {
  register = generated(steps)
  expect from_text(to_text(register)) == register
}

test "other JSON isn't a register" {
  expect from_text(each("", "\{}", "[]", `{"game": "Chess"}`)) is none
}

test "a register with a loose end or a repeated id is refused" {
  whole = game([(1, 2)], 2)
  expect from_text(to_text(Register { ..whole, links: [Link { from: 1, to: 9 }] })) is none
  expect from_text(to_text(Register { ..whole, setups: whole.setups + whole.setups })) is none
}

const older_text = `{"game":"Old","start":1,"sections":[{"id":1,"name":"Title","kind":"ending"}],"links":[],"barriers":[{"id":2,"name":"Beep","spot":{"inside":1},"demand":"hearing","notes":"","is_fixed":false}],"settings":[],"workarounds":[],"setups":[]}`

test "a register from before Won't fix opens with no marks" {
  expect from_text(older_text)?.barriers.map(it => it.is_wont_fix) == [false]
}

test "a barrier can't be both fixed and marked Won't fix" {
  marked = older_text.replace(`"notes"`, `"is_wont_fix":true,"notes"`)
  expect from_text(marked)?.barriers.map(it => it.is_wont_fix) == [true]
  expect from_text(marked.replace("false", "true")) is none
}
