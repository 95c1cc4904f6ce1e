// The shape of a connection on the map, and the SVG paths that draw it.
import ../rules/register { Link }

const head_length = 7.0
const head_width = 9.0

pub data Point { x: F64, y: F64 }

pub fn halfway(a: Point, b: Point) -> Point { Point { x: (a.x + b.x) / 2.0, y: (a.y + b.y) / 2.0 } }

// `points` runs from the edge of the section that's left to the edge of the one that's entered.
// `anchor` is beside a stretch that no other wire shares. Nothing is drawn there, but tokens.stet
// puts the connection's tokens as near it as there's room.
pub data Wire { key link: Link, points: List<Point>, anchor: Point }

// A part of a wire, which leaves and arrives upright, so that the whole wire is smooth.
pub data Stretch { from: Point, to: Point }

pub fn Wire.line_path(self) -> Text {
  "M{@points[0].x} {@points[0].y} {@stretches().map(it => it.curve()).join(" ")}"
}

pub fn Wire.head_path(self) -> Text {
  tip = @points[@points.size - 1]
  "M{tip.x} {tip.y} l{-head_width / 2.0} {-@head_rise()} h{head_width} z"
}

// How far above the tip of a wire its arrowhead begins, which is negative for one that leads up.
fn Wire.head_rise(self) -> F64 {
  if @points[0].y < @points[1].y { head_length } else { -head_length }
}

// The last one stops at the arrowhead.
pub fn Wire.stretches(self) -> List<Stretch> {
  var stretches =
    List.filled_by(@points.size - 1, at => Stretch { from: @points[at], to: @points[at + 1] })
  stretches[stretches.size - 1].to.y -= @head_rise()
  stretches
}

pub fn Stretch.spans(self, y: F64) -> Bool { min(@from.y, @to.y) < y < max(@from.y, @to.y) }

// Both of its control points are halfway down.
fn Stretch.curve(self) -> Text {
  middle = halfway(@from, @to).y
  "C{@from.x} {middle} {@to.x} {middle} {@to.x} {@to.y}"
}

// Where that curve is at this height, or else its nearer end. Its y is a cubic in `t`, solved here.
pub fn Stretch.x_at(self, y: F64) -> F64 {
  share = ((y - @from.y) / (@to.y - @from.y)).clamp(0.0, 1.0)
  t = 0.5 + ((4.0 * share - 2.0).asinh() / 3.0).sinh()
  @from.x + (@to.x - @from.x) * t * t * (3.0 - 2.0 * t)
}
