import ../rules/fixtures { Step, game, generated }

fn rows(layout: Layout) -> List<(Id, Int)> { layout.nodes.map(node => (node.section, node.row)) }

fn Node.touches(self, point: Point) -> Bool {
  (point.x - @center.x).abs() <= box_width / 2.0 and (point.y - @center.y).abs() <= box_height / 2.0
}

test "a shortcut doesn't pull a section up past the long way round" {
  expect rows(lay_out(game([(1, 4), (1, 2), (2, 3), (3, 4)], 4)))
    == [(1, 0), (2, 1), (3, 2), (4, 3)]
}

test "a way back doesn't move the start from the top" {
  expect rows(lay_out(game([(1, 2), (2, 1), (2, 3), (3, 1)], 3))) == [(1, 0), (2, 1), (3, 2)]
}

test "an empty register has an empty map" { expect lay_out(Register("Empty")).nodes.is_empty() }

test "every section has a place of its own on the map" (steps: List<Step>) {
  register = generated(steps)
  layout = lay_out(register)
  expect layout.nodes.map(node => node.section).sorted()
    == register.sections.map(it => it.id).sorted()
  for at, node in layout.nodes {
    expect box_width / 2.0 <= node.center.x <= layout.width - box_width / 2.0
    expect box_height / 2.0 <= node.center.y <= layout.height - box_height / 2.0
    expect layout.nodes[..at].all(
      other => other.row < node.row or other.center.x + box_width < node.center.x
    )
  }
}

test "every wire joins its own two sections and touches no other" (steps: List<Step>) {
  register = generated(steps)
  layout = lay_out(register)
  expect layout.wires.map(wire => wire.link) == register.links
  for wire in layout.wires {
    touched = wire.points.flat_map(point => layout.nodes.filter(node => node.touches(point)))
    expect touched.map(node => node.section) == [wire.link.from, wire.link.to]
  }
}
