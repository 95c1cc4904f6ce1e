// Lays a game's sections out in rows, so that play runs down the map. A connection that spans
// several rows gets a lane in each, and so never crosses a section.
//
// A map that would be too wide to read is folded. Its long rows are split, and connections that
// have an end in common share a lane, like the branches of a tree.
import ../rules/register { Id, Link, Register }
import ./wires { Point, Wire, halfway }

pub const box_width = 152.0
pub const box_height = 62.0
const lane_width = 12.0
const column_gap = 14.0
const row_gap = 36.0
const folded_row_gap = 64.0
const extra_row_gap = 56.0
const margin = 22.0

// A game of one or two sections is drawn at the usual size, and not blown up to fill the frame.
const least_width = 680.0

// Any wider, and names would be under 12 pixels tall in a laptop's window.
const widest_readable = 760.0

pub data Node { key section: Id, row: Int, center: Point }

// The nodes are in reading order, which is also the order in which Tab visits them.
pub data Layout { width: F64, height: F64, nodes: List<Node>, wires: List<Wire> }

// The connections that run in one lane.
type Bundle = only(Link) | leaving(Id) | entering(Id)

// What takes up room in a row.
type Slot = section(Id) | lane(bundle: Bundle, row: Int)

fn Slot.width(self) -> F64 {
  if self is :section(_) { box_width } else { lane_width }
}

// The `crowded` rows get more room above them, which moves nothing sideways.
pub fn lay_out(register: Register, crowded: List<Int> = []) -> Layout {
  row_of = assign_rows(register)
  var best = arrange(register, row_of, crowded, is_folded: false)
  for most_in_a_row in [4, 3, 2] {
    if best.width <= widest_readable { break }
    folded =
      arrange(register, split_rows(register, row_of, most_in_a_row), crowded, is_folded: true)
    if folded.width < best.width { best = folded }
  }

  best
}

fn arrange(register: Register, row_of: Map<Id, Int>, crowded: [Int], is_folded: Bool) -> Layout {
  bundles = register.links.map(link => if is_folded {
    bundle_of(register, link)
  } else {
    Bundle.only(link)
  })

  gap = if is_folded { folded_row_gap } else { row_gap }
  var rows = List.filled((row_of.values().max() else 0) + 1, List<Slot>())
  for section in register.sections { rows[row_of[section.id]].push(:section(section.id)) }

  var above = Map<Slot, List<Slot>>()
  for number, link in register.links {
    chain = slots_along(link, bundles[number], row_of)
    for at in 1..chain.size {
      if chain[at] is :lane(_, row) and not above.has(chain[at]) { rows[row].push(chain[at]) }
      above.get_or_insert(chain[at], []).push(chain[at - 1])
    }
  }

  width = max(least_width, (rows.map(span).max() else 0.0) + 2.0 * margin)
  var centers = Map<Slot, Point>(), nodes = List<Node>(), top = margin
  for row, slots in rows {
    if crowded.has(row) { top += extra_row_gap }
    for (slot, x) in place_row(slots, above, centers, width) {
      center = Point { x, y: top + box_height / 2.0 }
      centers[slot] = center
      if slot is :section(section) { nodes.push(Node { section, row, center }) }
    }

    top += box_height + gap
  }

  height = top - gap + margin
  wires =
    List.filled_by(bundles.size, at => route(register.links[at], bundles[at], row_of, centers))
  Layout { width, height, nodes, wires }
}

// A connection shares the lane of its busier end.
fn bundle_of(register: Register, link: Link) -> Bundle {
  if register.exits(link.from).size >= register.entries(link.to).size {
    :leaving(link.from)
  } else {
    :entering(link.to)
  }
}

// Splits each long row evenly. Sections that are joined to a lower row go last, to be near it.
fn split_rows(register: Register, row_of: Map<Id, Int>, most_in_a_row: Int) -> Map<Id, Int> {
  var rows = List.filled((row_of.values().max() else 0) + 1, List<Id>())
  for section in register.sections { rows[row_of[section.id]].push(section.id) }

  var new_row_of = Map<Id, Int>(), next_row = 0
  for row, ids in rows {
    parts = ids.size.ceil_div(most_in_a_row)
    ordered = ids.sorted_by(id => neighbors(register, id).any(other => row_of[other] > row))
    for at, id in ordered { new_row_of[id] = next_row + at * parts / ids.size }
    next_row += parts
  }

  new_row_of
}

fn neighbors(register: Register, id: Id) -> List<Id> { register.exits(id) + register.entries(id) }

// Puts each section one row below the lowest of those that it's joined to and that come earlier.
fn assign_rows(register: Register) -> Map<Id, Int> {
  var row_of = Map<Id, Int>()
  for id in play_order(register) {
    row = neighbors(register, id).filter_map(other => row_of.get(other)).max() else -1
    row_of[id] = row + 1
  }

  row_of
}

// Orders the sections so that every connection leads to a later one, unless it closes a loop.
fn play_order(register: Register) -> List<Id> {
  var seen = Set<Id>(), finished = List<Id>()
  roots = register.sections.map(section => section.id).sorted_by(id => register.start != id)
  for root in roots {
    if not seen.add(root) { continue }
    var path: List<Id> = [root]
    while path.last() is some(here) {
      if register.exits(here).first_where(next => not seen.has(next)) is some(next) {
        seen.add(next)
        path.push(next)
      } else {
        finished.push(path.remove(path.size - 1))
      }
    }
  }

  finished.reversed()
}

// The slots that a connection joins, from the top down, whichever way it leads.
fn slots_along(link: Link, bundle: Bundle, row_of: Map<Id, Int>) -> List<Slot> {
  (top, bottom) = if row_of[link.from] < row_of[link.to] {
    (link.from, link.to)
  } else {
    (link.to, link.from)
  }

  var slots: List<Slot> = [:section(top)]
  for row in row_of[top] + 1..row_of[bottom] { slots.push(:lane(bundle, row)) }
  slots.push(:section(bottom))
  slots
}

fn span(slots: [Slot]) -> F64 { slots.sum(slot => slot.width() + column_gap) - column_gap }

// Gives each slot an x that's near the middle of those above it. Pushing the slots apart to the
// right fits them in, and so does pushing them to the left. Halfway between favors neither side.
fn place_row(
  slots: [Slot],
  above: Map<Slot, List<Slot>>,
  centers: Map<Slot, Point>,
  width: F64,
) -> List<(Slot, F64)> {
  var wishes = slots.map(slot => {
    parents = above.get(slot) else return (slot, width / 2.0)
    (slot, parents.sum(parent => centers[parent].x) / F64(parents.size))
  })

  wishes.sort_with((a, b) => a.1 < b.1)

  // Shared lanes run down the middle, so that their branches are short.
  shared = wishes.filter(((slot, _)) => is_shared(slot, above))
  wishes.retain(((slot, _)) => not is_shared(slot, above))
  wishes = wishes[..wishes.size / 2] + shared + wishes[wishes.size / 2..]

  rightward = push_right(wishes, width)
  leftward = push_right(wishes.reversed().map(((slot, x)) => (slot, width - x)), width).reversed()
  List.filled_by(wishes.size, at => (wishes[at].0, (rightward[at] + width - leftward[at]) / 2.0))
}

fn is_shared(slot: Slot, above: Map<Slot, List<Slot>>) -> Bool {
  slot is :lane(_, _) and above[slot].size > 1
}

fn push_right(wishes: [(Slot, F64)], width: F64) -> List<F64> {
  var xs = List<F64>(), free_from = margin, still_needed = span(wishes.map(wish => wish.0))
  for (slot, x) in wishes {
    left = min(max(x - slot.width() / 2.0, free_from), width - margin - still_needed)
    xs.push(left + slot.width() / 2.0)
    free_from = left + slot.width() + column_gap
    still_needed -= slot.width() + column_gap
  }

  xs
}

fn route(link: Link, bundle: Bundle, row_of: Map<Id, Int>, centers: Map<Slot, Point>) -> Wire {
  stops = slots_along(link, bundle, row_of).map(slot => centers[slot])
  leads_up = row_of[link.from] > row_of[link.to]
  last = stops.size - 1
  var points: List<Point> = [
    Point { x: doorway(stops[0], stops[1], leads_up), y: stops[0].y + box_height / 2.0 },
  ]
  for lane in stops[1..last] {
    points.push(Point { ..lane, y: lane.y - box_height / 2.0 })
    points.push(Point { ..lane, y: lane.y + box_height / 2.0 })
  }

  points.push(Point {
    x: doorway(stops[last], stops[last - 1], leads_up),
    y: stops[last].y - box_height / 2.0,
  })

  if leads_up { points.reverse() }
  anchor = match bundle {
    :only(_) => halfway(points[0], points[1])
    :leaving(_) => near(points[points.size - 1], points[points.size - 2])
    :entering(_) => near(points[0], points[1])
  }

  Wire { link, points, anchor }
}

// Just outside the section at this end of a stretch, where the branches have parted.
fn near(end: Point, other: Point) -> Point { Point { ..end, y: end.y + (other.y - end.y) / 3.0 } }

// A wire meets a section on the side that it's heading for. A way back is set aside, so that it
// doesn't lie on top of the way there.
fn doorway(center: Point, toward: Point, leads_up: Bool) -> F64 {
  center.x + ((toward.x - center.x) / 5.0).clamp(-44.0, 44.0) + (if leads_up { 22.0 } else { 0.0 })
}
