// Where the barriers' tokens are drawn on the map.
import test_tabs { BoundingBox, BrowserTab, css, role, wait }
import ../helpers { holds, open_with, save_elsewhere }
import ../rules/fixtures {
  add_barrier, add_setting, along, crossed_game, game, hub_game, named_game, random_games,
}
import ../rules/register { Barrier, Id, Register, Setting, Spot, Workaround }

with test_tabs

fn token(name: Str) -> Text { css(".map .token[data-tip='{name}']") }

test "where two connections cross, each has a token of its own, which the pointer finds" {
  set_time_limit(120s)
  var register = named_game(
    ["Title", "Forest", "Desert", "Castle", "Mine", "End"],
    [(1, 2), (1, 3), (2, 4), (2, 5), (3, 4), (3, 5), (4, 6), (5, 6)],
  )
  add_barrier(edit register, 10, along(2, 5))
  add_barrier(edit register, 11, along(3, 4))
  add_setting(edit register, 20, [1], [11])
  (register.barriers[0].name, register.barriers[1].name) = ("Echo door", "Spoken password")
  tab = open_with(register, "/")
  expect not tab.bounding_box(token("Echo door"))
    .overlaps(tab.bounding_box(token("Spoken password")))
  for (name, tone, wire) in [("Echo door", "bad", 3), ("Spoken password", "good", 4)] {
    expect tab.attribute(token(name), "data-tone") == tone
    box = tab.bounding_box(token(name))
    expect [3, 4].filter(it => runs_through(tab, it, box)) == [wire]
    tab.hover(token(name))
    wait(1s)
    expect tab.texts(role(:tooltip)) == [name]
  }
}

test "a spot shows four tokens, with those in the way first, and counts the rest" {
  var register = named_game(["Title", "End"], [(1, 2)])
  for at, name in ["A", "B", "C", "D", "E", "F"] {
    add_barrier(edit register, at, along(1, 2))
    register.barriers[at].name = name
  }

  add_setting(edit register, 20, [1], [0, 1, 2, 3])
  tab = open_with(register, "/")
  for at, (name, tone) in [("E", "bad"), ("F", "bad"), ("A", "good"), ("B", "good")] {
    shown = css(".on-wire > :nth-child({at + 1})")
    expect tab.attribute(shown, "data-tip") == name and tab.attribute(shown, "data-tone") == tone
  }

  expect tab.count(css(".map .token")) == 4 and tab.texts(css(".on-wire > :last-child")) == ["+2"]
}

// Gives the game this many barriers on each connection, and in each section. A setting at the start
// gets around two of every three.
fn barred(plain: Register, on_each: Int, in_each: Int) -> Register {
  var register = game(plain.links.map(link => (link.from, link.to)), 0)
  register.settings = [Setting { id: 1, name: "Captions", places: [1] }]
  spots = register.links.flat_map(link => List.filled(on_each, Spot.along(link)))
    + register.sections[1..].flat_map(it => List.filled(in_each, Spot.inside(it.id)))
  for id, spot in spots {
    register.barriers.push(Barrier { id, name: "B{id}", spot, demand: :hearing })
    if id % 3 > 0 {
      register.workarounds.push(Workaround { setting: 1, barrier: id })
    }
  }

  register
}

// Whether the connection with this number, as it's drawn, runs through a part of the window.
fn runs_through(tab: BrowserTab, number: Int, box: BoundingBox) -> Bool {
  picture = tab.bounding_box(css(".map > svg"))
  scale = picture.width / numbers_in(tab.attribute(css(".map > svg"), "viewBox"))[2]
  path = numbers_in(tab.attribute(css(".wire:nth-child({number + 1}) .line"), "d"))
  for at in 0..path.size - 2 by 6 {
    for step in 0..=40 {
      x = picture.x + scale * bezier(path[at..], F64(step) / 40.0)
      y = picture.y + scale * bezier(path[at + 1..], F64(step) / 40.0)
      if holds(box, BoundingBox { x, y, width: 0.0, height: 0.0 }) { return true }
    }
  }

  false
}

// The curve's four numbers are at every other place, since x and y take turns.
fn bezier(path: [F64], t: F64) -> F64 {
  u = 1.0 - t
  u * u * u * path[0] + 3.0 * u * t * (u * path[2] + t * path[4]) + t * t * t * path[6]
}

fn numbers_in(attribute: Text?) -> List<F64> {
  text = attribute else panic("it has no such attribute")
  text
    .replace("M", "")
    .replace("C", "")
    .words()
    .list()
    .map(it => it.to_float() else panic("no number"))
}

test "every token is seen whole, on its own connection, whatever the map and the window" {
  set_time_limit(120s)
  register = each(
    barred(crossed_game(2), 2, 2),
    barred(crossed_game(3), 1, 1),
    barred(hub_game(2), 2, 3),
    barred(hub_game(8), 1, 2),
    barred(hub_game(4), 0, 15),
    barred(game([(1, 2), (1, 3), (1, 4), (1, 5), (2, 6), (6, 7), (2, 7)], 7), 1, 0),
    barred(game([(1, 2), (2, 1)], 2), 6, 0),
    barred(random_games(1)[0], 1, 1),
    barred(random_games(1)[1], 1, 1),
  )
  tab = open_with(register, "/")
  for width in [1360, 360] {
    tab.resize(width, 800)
    map = tab.bounding_box(css(".map > svg"))
    tokens = tab.bounding_boxes(css(".map .token, .map .more"))
    for at, box in tokens {
      expect holds(map, box) and tokens[..at].all(other => not other.overlaps(box))
    }
  }

  for number, link in register.links {
    barrier = register.barriers.first_where(it => it.spot == :along(link)) else continue
    row = tab.bounding_box(css(".on-wire:has([data-tip={barrier.name}])"))
    expect runs_through(tab, number, row)
  }
}

// The edges of these boxes taken together, in the layout's units, from the left clockwise.
fn edges(tab: BrowserTab, layout: Layout, selector: Str) -> List<F64> {
  (map, boxes) = (tab.bounding_box(css(".map > svg")), tab.bounding_boxes(css(selector)))
  (first, last) = (boxes[0], boxes[boxes.size - 1])
  [
    first.x - map.x,
    first.y - map.y,
    last.x + last.width - map.x,
    first.y + first.height - map.y,
  ].map(pixels => pixels * layout.width / map.width)
}

fn Area.is_near(self, drawn: [F64]) -> Bool {
  (across, down) = (@width / 2.0, @height / 2.0)
  expected = [@center.x - across, @center.y - down, @center.x + across, @center.y + down]
  [0, 1, 2, 3].all(at => (drawn[at] - expected[at]).abs() < 1.0)
}

test "the style sheets draw tokens at the sizes that room is made for" {
  set_time_limit(120s)
  register = barred(game([(1, 2)], 2), most_tokens, most_tokens)
  chart = with_tokens(register, lay_out(register), register.setups[0])
  tab = open_with(register, "/")
  expect chart.tokens[0].area.is_near(edges(tab, chart.layout, ".on-wire > *"))

  tab.resize(360, 800)
  counts = Map.of([Spot.inside(2)], spot => (spot, most_tokens))
  expect corner(chart.layout.nodes[1], counts) is some(area)
    and area.is_near(edges(tab, chart.layout, ".corner > *"))

  save_elsewhere(tab, barred(game([(1, 2)], 2), most_tokens + 99, 0))
  expect holds(tab.bounding_box(css(".on-wire")), tab.bounding_box(css(".more", text: "+99")))
}

test "on a folded hub, a lone token is nearest its own world, and doesn't pass for one inside it" {
  for link in hub_game(14).links.filter(it => it.from != 1 and it.to != 18) {
    var register = hub_game(14)
    add_barrier(edit register, 100, :along(link))
    chart = with_tokens(register, lay_out(register), register.setups[0])
    center = chart.tokens[0].area.center
    below =
      chart.layout.nodes.filter(node => 10.0 < node.center.y - box_height / 2.0 - center.y < 25.0)
    nearest = below.min_by(node => (node.center.x - center.x).abs().to_int_clamped())
    expect nearest?.section == max(link.from, link.to)
  }
}

test "on a map that's too crowded, a barrier in the way is never under one that isn't" {
  set_time_limit(120s)
  register = barred(crossed_game(4), 3, 4)
  tab = open_with(register, "/")
  tab.resize(each(1360, 360), 800)
  in_the_way = register.barriers.filter(it => it.id % 3 == 0).map(it => token(it.name))
  boxes = in_the_way.map(it => tab.bounding_box(it))
  others = tab.bounding_boxes(css(".map .token:not([data-tone=bad])"))
  var contested = 0
  for at, box in boxes {
    if boxes.count(it => it.overlaps(box)) > 1 or not others.any(it => it.overlaps(box)) {
      continue
    }

    contested += 1

    // This step fails if something else is at that point.
    for (x, y) in [(0.15, 0.15), (0.85, 0.15), (0.15, 0.85), (0.85, 0.85)] {
      tab.point_at(in_the_way[at], x * box.width, y * box.height)
    }
  }

  expect contested > 0
}
