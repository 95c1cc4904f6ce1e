// Finds room for the barriers' tokens. Those of one connection go side by side, in the gap between
// two rows of sections, and slide along their wire until they're clear of the others. If that isn't
// enough, the gap is made taller.
import ../rules/register { Link, Register, Setup, Spot }
import ./layout { Layout, Node, box_height, box_width, lay_out }
import ./wires { Point, Stretch, Wire }

// Any more at one spot are only counted, as in "+2".
pub const most_tokens = 4

// These sizes are in the layout's units. They're rounded from ems in token.css and game_map.css,
// where an em is 14.5 units, and tokens.tests measures them against what's drawn.
const token_size = 25.5   // .token is 1.75em wide: 1.75 × 14.5
const spacing = 2.2       // .on-wire has a gap of 0.15em: 0.15 × 14.5
const count_width = 40.0  // That gap, and a .more with room for "+99"

// A section's own tokens are at its top right corner, and are largest on a phone. There .node's em
// is 20 units, so .corner's is 0.92 × 20 = 18.4. Its offsets begin inside the section's border.
const corner_scale = 1.27    // 18.4 / 14.5
const corner_rise = 18.5     // Its top is -1.1em: 1.1 × 18.4, less the border
const corner_overhang = 5.0  // Its right is -0.35em: 0.35 × 18.4, less the border

// How far a token may lie over a section's edge, without covering its words.
const most_overlap = 9.0

// Tokens may be moved to one side, so long as their wire runs this far inside them.
const inset = 8.0

// How far apart the heights are that are tried for them.
const level_step = 1.5

// A place costs 1 for each unit that it's away from the wire's anchor, and these on top. Lying on a
// section or on another wire costs far more, since the tokens could be taken for one of theirs.
const cost_per_unit_off_center = 0.5
const cost_per_unit_over_section = 40.0
const cost_per_wire_touched = 100.0

// Tokens that found no room lie on others, which may then move aside in the next round.
const rounds = 4

pub data Area { center: Point, width: F64, height: F64 }

// Where one connection's tokens go. `row` is the row of sections below them, and `is_clear` says
// that they touch no other token.
pub data Placement { key link: Link, area: Area, row: Int, is_clear: Bool }

pub data Chart { layout: Layout, tokens: List<Placement> }

// The space above a row of sections, and what's in it before any connection has its tokens.
data Gap { row: Int, width: F64, corners: List<Area>, levels: List<Level> }

// A height in a gap at which tokens could go. `overlap` is how far they'd lie over a section, and
// `runs` has the least and the most x of each wire that they could then touch.
data Level { y: F64, overlap: F64, runs: List<(F64, F64)> }

// `layout` is the register's own, which a setup's tokens seldom have to change.
pub fn with_tokens(register: Register, layout: Layout, setup: Setup) -> Chart {
  var counts = Map<Spot, Int>()
  for barrier in register.barriers {
    if barrier.affects(setup) { counts.get_or_insert(barrier.spot, 0) += 1 }
  }

  tokens = place(layout, counts)
  crowded = tokens.filter(it => not it.is_clear).map(it => it.row)
  if crowded.is_empty() { return Chart { layout, tokens } }
  roomier = lay_out(register, crowded: crowded)
  Chart { layout: roomier, tokens: place(roomier, counts) }
}

fn place(layout: Layout, counts: Map<Spot, Int>) -> List<Placement> {
  barred = layout.wires.filter(wire => counts.has(:along(wire.link)))
  stretches = layout.wires.flat_map(wire => wire.stretches())
  var placed = List<Placement>()
  for at in 1..layout.nodes.size {
    (above, below) = (layout.nodes[at - 1], layout.nodes[at])
    (top, bottom) = (above.center.y + box_height / 2.0, below.center.y - box_height / 2.0)
    wires = barred.filter(wire => top < wire.anchor.y < bottom)
    if wires.is_empty() { continue }

    // Wires that share a lane are drawn as one.
    in_gap = Map.of(
      stretches.filter(it => it.spans(wires[0].anchor.y)),
      it => ((it.from.x.bits(), it.to.x.bits()), it),
    )

    gap = Gap {
      row: below.row,
      width: layout.width,
      corners: layout.nodes.filter(it => it.row == below.row).filter_map(it => corner(it, counts)),
      levels: levels_between(top, bottom, in_gap.values()),
    }

    placed.append(gap.fill(wires, counts))
  }

  placed
}

fn levels_between(top: F64, bottom: F64, stretches: [Stretch]) -> List<Level> {
  half = token_size / 2.0
  var levels = List<Level>(), y = top + half - most_overlap
  while y <= bottom - half + most_overlap {
    runs = stretches.map(it => {
      (one, other) = (it.x_at(y - half), it.x_at(y + half))
      (min(one, other), max(one, other))
    })

    levels.push(Level { y, overlap: max(0.0, half - min(y - top, bottom - y)), runs })
    y += level_step
  }

  levels
}

fn width_of(count: Int) -> F64 {
  shown = F64(min(count, most_tokens)) * (token_size + spacing) - spacing
  if count > most_tokens { shown + count_width } else { shown }
}

fn corner(node: Node, counts: Map<Spot, Int>) -> Area? {
  width = corner_scale * width_of(try counts.get(:inside(node.section)))
  height = corner_scale * token_size
  center = Point {
    x: node.center.x + box_width / 2.0 + corner_overhang - width / 2.0,
    y: node.center.y - box_height / 2.0 - corner_rise + height / 2.0,
  }

  Area { center, width, height }
}

fn Gap.fill(self, wires: [Wire], counts: Map<Spot, Int>) -> List<Placement> {
  choices = wires.map(wire => @places_on(wire, width_of(counts[:along(wire.link)])))
  var taken = choices.map(places => places[0]) + @corners
  for _ in 0..rounds {
    for at, places in choices {
      taken.remove(at)
      best = least_covered(places, taken)
      taken.insert(at, best)
    }
  }

  List.filled_by(wires.size, at => Placement {
    link: wires[at].link,
    area: taken[at],
    row: @row,
    is_clear: taken.count(other => taken[at].shared_with(other) > 0.0) == 1,
  })
}

// Where a wire's tokens could go, best first.
fn Gap.places_on(self, wire: Wire, width: F64) -> List<Area> {
  own = wire.stretches().first_where(it => it.spans(wire.anchor.y))
    else panic("a wire's anchor is beside one of its stretches")
  slack = width / 2.0 - inset
  var places = List<(Area, F64)>()
  for level in @levels {
    for shift in [0.0, -slack, slack] {
      x = (own.x_at(level.y) + shift).clamp(width / 2.0, @width - width / 2.0)
      distance = (x - wire.anchor.x).abs() + (level.y - wire.anchor.y).abs()
      touched = level.runs.count(((low, high)) => low < x + width / 2.0 and x - width / 2.0 < high)
      cost = distance
        + cost_per_unit_off_center * shift.abs()
        + cost_per_unit_over_section * level.overlap
        + cost_per_wire_touched * F64(touched)
      places.push((Area { center: Point { x, y: level.y }, width, height: token_size }, cost))
    }
  }

  places.sort_with((a, b) => a.1 < b.1)
  places.map(it => it.0)
}

fn least_covered(places: [Area], others: [Area]) -> Area {
  var best = places[0], least = F64.infinity()
  for area in places {
    covered = others.sum(other => area.shared_with(other))
    if covered < least { (best, least) = (area, covered) }
    if least == 0.0 { break }
  }

  best
}

fn Area.shared_with(self, other: Area) -> F64 {
  across = (@width + other.width) / 2.0 - (@center.x - other.center.x).abs()
  down = (@height + other.height) / 2.0 - (@center.y - other.center.y).abs()
  max(0.0, across) * max(0.0, down)
}
