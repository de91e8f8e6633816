// Straight lines between points that haven't been rounded to the grid.

import ./site { Point }

// Lengths that differ by less than a micrometer count as equal. A map's decimals are rounded in
// binary, which would otherwise decide whether a lane is 1 m wide, or a turned terrace is flush.
pub const tolerance = 1e-6

pub data Span { from: Point, to: Point }

pub fn Span.at(point: Point) -> Span { Span { from: point, to: point } }

// The walls of an outline. The last corner is joined to the first.
pub fn around(corners: [Point]) -> List<Span> {
  List.filled_by(corners.size, i => Span { from: corners[i], to: corners[(i + 1) % corners.size] })
}

// The pieces of a hedge's path. A bush has one, of no length.
pub fn along(path: [Point]) -> List<Span> {
  if path is [bush] { return [Span.at(bush)] }
  List.filled_by(path.size - 1, i => Span { from: path[i], to: path[i + 1] })
}

pub fn Span.length(self) -> F64 { (@to.x - @from.x).hypot(@to.y - @from.y) }

pub fn Span.middle(self) -> Point {
  Point { x: (@from.x + @to.x) / 2.0, y: (@from.y + @to.y) / 2.0 }
}

// A quick test on the boxes around two spans. If it's false, so is any test for coming that close.
pub fn Span.may_reach(self, other: Span, distance: F64) -> Bool {
  margin = distance + tolerance
  min(@from.x, @to.x) - max(other.from.x, other.to.x) <= margin
    and min(other.from.x, other.to.x) - max(@from.x, @to.x) <= margin
    and min(@from.y, @to.y) - max(other.from.y, other.to.y) <= margin
    and min(other.from.y, other.to.y) - max(@from.y, @to.y) <= margin
}

// Returns whether a point is at most so far from the span.
pub fn Span.reaches(self, point: Point, distance: F64) -> Bool {
  @may_reach(Span.at(point), distance) and @distance_to(point) <= distance + tolerance
}

// Returns whether two spans cross, or come closer than a distance.
pub fn Span.is_closer_than(self, distance: F64, other: Span) -> Bool {
  @may_reach(other, distance)
    and (@crosses(other)
      or [other.from, other.to].any(end => @distance_to(end) < distance - tolerance)
      or [@from, @to].any(end => other.distance_to(end) < distance - tolerance))
}

// Returns whether a point is on the span, and at neither of its ends.
pub fn Span.passes_through(self, point: Point) -> Bool {
  @reaches(point, 0.0) and not [@from, @to].any(end => Span.at(end).reaches(point, 0.0))
}

// Returns whether each span has an end on either side of the other. Touching isn't enough.
pub fn Span.crosses(self, other: Span) -> Bool {
  @may_reach(other, 0.0) and @parts_ends_of(other) and other.parts_ends_of(self)
}

fn Span.parts_ends_of(self, other: Span) -> Bool {
  (first, second) = (@side_of(other.from), @side_of(other.to))
  margin = tolerance * @length()
  min(first, second) < -margin and max(first, second) > margin
}

// How far to the left a point is, multiplied by the span's length.
fn Span.side_of(self, point: Point) -> F64 {
  (@to.x - @from.x) * (point.y - @from.y) - (@to.y - @from.y) * (point.x - @from.x)
}

// Returns whether a line due east from the point crosses the span. An end that's level with the
// point counts as south of it.
pub fn Span.is_east_of(self, point: Point) -> Bool {
  ends_above = @to.y > point.y
  (@from.y > point.y) != ends_above and (@side_of(point) > 0.0) == ends_above
}

pub fn Span.nearest_to(self, point: Point) -> Point {
  (east, north) = @offset_of(point)
  Point { x: point.x - east, y: point.y - north }
}

pub fn Span.distance_to(self, point: Point) -> F64 {
  (east, north) = @offset_of(point)
  east.hypot(north)
}

// How far east and north a point is from the span's nearest one.
fn Span.offset_of(self, point: Point) -> (F64, F64) {
  // This rounds the same way whichever end the span was drawn from.
  is_in_order = (@from.x, @from.y) <= (@to.x, @to.y)
  (from, to) = if is_in_order { (@from, @to) } else { (@to, @from) }
  (dx, dy) = (to.x - from.x, to.y - from.y)
  (x, y) = (point.x - from.x, point.y - from.y)
  length_squared = dx * dx + dy * dy
  along = if length_squared > 0.0 {
    ((x * dx + y * dy) / length_squared).clamp(0.0, 1.0)
  } else {
    0.0
  }

  (x - along * dx, y - along * dy)
}
