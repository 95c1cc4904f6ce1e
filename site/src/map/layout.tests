import random
import ../rules/fixtures { Step, game, generated, hub_game }

fn rows(layout: Layout) -> List<(Id, Int)> { layout.nodes.map(node => (node.section, node.row)) }

fn Node.touches(self, point: Point) -> Bool {
  (point.x - @center.x).abs() <= box_width / 2.0 and (point.y - @center.y).abs() <= box_height / 2.0
}

test "a shortcut doesn't pull a section up past the long way round" {
  expect rows(lay_out(game([(1, 4), (1, 2), (2, 3), (3, 4)], 4)))
    == [(1, 0), (2, 1), (3, 2), (4, 3)]
}

test "a way back doesn't move the start from the top" {
  expect rows(lay_out(game([(1, 2), (2, 1), (2, 3), (3, 1)], 3))) == [(1, 0), (2, 1), (3, 2)]
}

test "an empty register has an empty map" { expect lay_out(Register("Empty")).nodes.is_empty() }

fn expect_places(register: Register, layout: Layout) {
  expect layout.nodes.map(node => node.section).sorted()
    == register.sections.map(it => it.id).sorted()
  for at, node in layout.nodes {
    expect box_width / 2.0 <= node.center.x <= layout.width - box_width / 2.0
    expect box_height / 2.0 <= node.center.y <= layout.height - box_height / 2.0
    expect layout.nodes[..at].all(
      other => other.row < node.row or other.center.x + box_width < node.center.x
    )
  }
}

fn expect_wires(register: Register, layout: Layout) {
  expect layout.wires.map(wire => wire.link) == register.links
  for wire in layout.wires {
    touched = wire.points.flat_map(point => layout.nodes.filter(node => node.touches(point)))
    expect touched.map(node => node.section) == [wire.link.from, wire.link.to]

    // Wires that ran together, but had no end in common, could be followed to the wrong section.
    between = wire.points[1..wire.points.size - 1]
    together = layout.wires.filter(other => between.any(point => other.points.has(point)))
    expect together.all(it => it.link.from == wire.link.from)
      or together.all(it => it.link.to == wire.link.to)
  }
}

test "every section has a place of its own on the map" (steps: List<Step>) {
  register = generated(steps)
  expect_places(register, lay_out(register))
}

test "every wire joins its own two sections and touches no other" (steps: List<Step>) {
  register = generated(steps)
  expect_wires(register, lay_out(register))
}

type Worlds = Int where 1 <= it <= 40

// The ways in which a hub's worlds can be joined, besides each being reached from the hub.
data Hub { worlds: Worlds, has_ways_back: Bool, leads_to_boss: Bool, is_chained: Bool }

fn Hub.game(self) -> Register {
  var register = hub_game(@worlds)
  boss = @worlds + 3
  if not @has_ways_back {
    register.links.retain(link => link.to != 2 or link.from == 1)
  }

  for world in 3..boss {
    if @leads_to_boss { register.links.push(Link { from: world, to: boss }) }
    if @is_chained and world > 3 { register.links.push(Link { from: world - 1, to: world }) }
  }

  register
}

test "any hub's map is narrow enough to read, and its wires can be followed" (hub: Hub, seed: u64) {
  var register = hub.game(), rng = random.new(seed)
  rng.shuffle(edit register.sections)
  rng.shuffle(edit register.links)
  layout = lay_out(register)

  // Names are 14.5 units tall. In a window of 1360 pixels, with a scroll bar, the frame has 637.
  expect 14.5 * 637.0 / layout.width >= 12.0
  expect_places(register, layout)
  expect_wires(register, layout)
}

// tokens.tests checks where the tokens then go.
test "a wire to or from a world has its anchor just above that world" {
  layout = lay_out(hub_game(14))
  for wire in layout.wires.filter(it => it.link.from != 1 and it.link.to != 18) {
    below =
      layout.nodes.filter(node => node.touches(Point { ..wire.anchor, y: wire.anchor.y + 25.0 }))
    expect below.map(node => node.section) == [max(wire.link.from, wire.link.to)]
  }
}
