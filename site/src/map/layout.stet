// Lays a game's sections out in rows, so that play runs down the map. A connection that spans
// several rows gets a lane of its own in each, and so never crosses a section.
import ../rules/register { Id, Link, Register }

pub const box_width = 152.0
pub const box_height = 62.0
const lane_width = 12.0
const column_gap = 14.0
const row_gap = 36.0
const margin = 22.0

// A game of one or two sections is drawn at the usual size, and not blown up to fill the frame.
const least_width = 680.0

pub data Point { x: F64, y: F64 }

pub data Node { key section: Id, row: Int, center: Point }

// `points` runs from the edge of the section that's left to the edge of the one that's entered.
pub data Wire { key link: Link, points: List<Point> }

// The nodes are in reading order, which is also the order in which Tab visits them.
pub data Layout { width: F64, height: F64, nodes: List<Node>, wires: List<Wire> }

// What takes up room in a row.
type Slot = section(Id) | lane(link: Link, row: Int)

fn Slot.width(self) -> F64 {
  if self is :section(_) { box_width } else { lane_width }
}

pub fn lay_out(register: Register) -> Layout {
  row_of = assign_rows(register)
  var rows = List.filled((row_of.values().max() else 0) + 1, List<Slot>())
  for section in register.sections { rows[row_of[section.id]].push(:section(section.id)) }

  var above = Map<Slot, List<Slot>>()
  for link in register.links {
    chain = slots_along(link, row_of)
    for at in 1..chain.size {
      above.get_or_insert(chain[at], []).push(chain[at - 1])
      if chain[at] is :lane(_, row) { rows[row].push(chain[at]) }
    }
  }

  width = max(least_width, (rows.map(span).max() else 0.0) + 2.0 * margin)
  var centers = Map<Slot, Point>(), nodes = List<Node>()
  for row, slots in rows {
    for (slot, x) in place_row(slots, above, centers, width) {
      center = Point { x, y: margin + box_height / 2.0 + F64(row) * (box_height + row_gap) }
      centers[slot] = center
      if slot is :section(section) { nodes.push(Node { section, row, center }) }
    }
  }

  height = 2.0 * margin + F64(rows.size) * (box_height + row_gap) - row_gap
  Layout { width, height, nodes, wires: register.links.map(link => route(link, row_of, centers)) }
}

// Puts each section one row below the lowest of those that it's joined to and that come earlier.
fn assign_rows(register: Register) -> Map<Id, Int> {
  var row_of = Map<Id, Int>()
  for id in play_order(register) {
    neighbors = register.exits(id) + register.entries(id)
    row = neighbors.filter_map(other => row_of.get(other)).max() else -1
    row_of[id] = row + 1
  }

  row_of
}

// Orders the sections so that every connection leads to a later one, unless it closes a loop.
fn play_order(register: Register) -> List<Id> {
  var seen = Set<Id>(), finished = List<Id>()
  roots = register.sections.map(section => section.id).sorted_by(id => register.start != id)
  for root in roots {
    if not seen.add(root) { continue }
    var path: List<Id> = [root]
    while path.last() is some(here) {
      if register.exits(here).first_where(next => not seen.has(next)) is some(next) {
        seen.add(next)
        path.push(next)
      } else {
        finished.push(path.remove(path.size - 1))
      }
    }
  }

  finished.reversed()
}

// The slots that a connection joins, from the top down, whichever way it leads.
fn slots_along(link: Link, row_of: Map<Id, Int>) -> List<Slot> {
  (top, bottom) = if row_of[link.from] < row_of[link.to] {
    (link.from, link.to)
  } else {
    (link.to, link.from)
  }

  var slots: List<Slot> = [:section(top)]
  for row in row_of[top] + 1..row_of[bottom] { slots.push(:lane(link, row)) }
  slots.push(:section(bottom))
  slots
}

fn span(slots: [Slot]) -> F64 { slots.sum(slot => slot.width() + column_gap) - column_gap }

// Gives each slot an x that's near the middle of those above it. Pushing the slots apart to the
// right fits them in, and so does pushing them to the left. Halfway between favors neither side.
fn place_row(
  slots: [Slot],
  above: Map<Slot, List<Slot>>,
  centers: Map<Slot, Point>,
  width: F64,
) -> List<(Slot, F64)> {
  var wishes = slots.map(slot => {
    parents = above.get(slot) else return (slot, width / 2.0)
    (slot, parents.sum(parent => centers[parent].x) / F64(parents.size))
  })

  wishes.sort_with((a, b) => a.1 < b.1)

  rightward = push_right(wishes, width)
  leftward = push_right(wishes.reversed().map(((slot, x)) => (slot, width - x)), width).reversed()
  List.filled_by(wishes.size, at => (wishes[at].0, (rightward[at] + width - leftward[at]) / 2.0))
}

fn push_right(wishes: [(Slot, F64)], width: F64) -> List<F64> {
  var xs = List<F64>(), free_from = margin, still_needed = span(wishes.map(wish => wish.0))
  for (slot, x) in wishes {
    left = min(max(x - slot.width() / 2.0, free_from), width - margin - still_needed)
    xs.push(left + slot.width() / 2.0)
    free_from = left + slot.width() + column_gap
    still_needed -= slot.width() + column_gap
  }

  xs
}

fn route(link: Link, row_of: Map<Id, Int>, centers: Map<Slot, Point>) -> Wire {
  stops = slots_along(link, row_of).map(slot => centers[slot])
  leads_up = row_of[link.from] > row_of[link.to]
  last = stops.size - 1
  var points: List<Point> = [
    Point { x: doorway(stops[0], stops[1], leads_up), y: stops[0].y + box_height / 2.0 },
  ]
  for lane in stops[1..last] {
    points.push(Point { ..lane, y: lane.y - box_height / 2.0 })
    points.push(Point { ..lane, y: lane.y + box_height / 2.0 })
  }

  points.push(Point {
    x: doorway(stops[last], stops[last - 1], leads_up),
    y: stops[last].y - box_height / 2.0,
  })

  if leads_up { points.reverse() }
  Wire { link, points }
}

// A wire meets a section on the side that it's heading for. A way back is set aside, so that it
// doesn't lie on top of the way there.
fn doorway(center: Point, toward: Point, leads_up: Bool) -> F64 {
  center.x + ((toward.x - center.x) / 5.0).clamp(-44.0, 44.0) + (if leads_up { 22.0 } else { 0.0 })
}
