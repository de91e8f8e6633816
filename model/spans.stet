// Straight lines between points that haven't been rounded to the grid. A distance has the same unit
// as the points, which is meters on the map and cells on the grid.

import ./bounds { Bounds }
import ./points { coincide, distance_between, tolerance }
import ./site { Point }

pub data Span { from: Point, to: Point }

// The walls of an outline. The last corner is joined to the first.
pub fn around(corners: [Point]) -> List<Span> {
  List.filled_by(corners.size, i => Span { from: corners[i], to: corners[(i + 1) % corners.size] })
}

// The pieces of a hedge's path. A bush has one, of no length.
pub fn along(path: [Point]) -> List<Span> {
  if path is [bush] { return [Span { from: bush, to: bush }] }
  List.filled_by(path.size - 1, i => Span { from: path[i], to: path[i + 1] })
}

pub fn Span.length(self) -> F64 { distance_between(@from, @to) }

pub fn Span.middle(self) -> Point {
  Point { x: (@from.x + @to.x) / 2.0, y: (@from.y + @to.y) / 2.0 }
}

pub fn Span.bounds(self) -> Bounds {
  Bounds {
    low: Point { x: min(@from.x, @to.x), y: min(@from.y, @to.y) },
    high: Point { x: max(@from.x, @to.x), y: max(@from.y, @to.y) },
  }
}

// Returns whether a point is at most so far from the span.
pub fn Span.reaches(self, point: Point, distance: F64) -> Bool {
  @bounds().may_reach_point(point, distance) and @distance_to(point) <= distance + tolerance
}

// Returns whether a point is on the span, to within the tolerance.
pub fn Span.touches(self, point: Point) -> Bool { @reaches(point, 0.0) }

// Returns whether two spans cross, or come closer than a distance.
pub fn Span.is_closer_than(self, distance: F64, other: Span) -> Bool {
  @bounds().may_reach(other.bounds(), distance)
    and (@crosses(other)
      or [other.from, other.to].any(end => @distance_to(end) < distance - tolerance)
      or [@from, @to].any(end => other.distance_to(end) < distance - tolerance))
}

// Returns whether a point is on the span, and at neither of its ends.
pub fn Span.passes_through(self, point: Point) -> Bool {
  @touches(point) and not [@from, @to].any(end => coincide(end, point))
}

// Returns whether each span has an end on either side of the other. Touching isn't enough.
pub fn Span.crosses(self, other: Span) -> Bool {
  @bounds().may_touch(other.bounds()) and @parts_ends_of(other) and other.parts_ends_of(self)
}

fn Span.parts_ends_of(self, other: Span) -> Bool {
  (first, second) = (@side_of(other.from), @side_of(other.to))
  margin = tolerance * @length()
  min(first, second) < -margin and max(first, second) > margin
}

// How far to the left a point is, multiplied by the span's length.
fn Span.side_of(self, point: Point) -> F64 {
  (@to.x - @from.x) * (point.y - @from.y) - (@to.y - @from.y) * (point.x - @from.x)
}

// Returns whether a line due east from the point crosses the span. An end that's level with the
// point counts as south of it.
pub fn Span.is_east_of(self, point: Point) -> Bool {
  ends_above = @to.y > point.y
  (@from.y > point.y) != ends_above and (@side_of(point) > 0.0) == ends_above
}

pub fn Span.nearest_to(self, point: Point) -> Point {
  (east, north) = @offset_of(point)
  Point { x: point.x - east, y: point.y - north }
}

pub fn Span.distance_to(self, point: Point) -> F64 {
  (east, north) = @offset_of(point)
  east.hypot(north)
}

// How far east and north a point is from the span's nearest one.
fn Span.offset_of(self, point: Point) -> (F64, F64) {
  // This rounds the same way whichever end the span was drawn from.
  is_in_order = (@from.x, @from.y) <= (@to.x, @to.y)
  (from, to) = if is_in_order { (@from, @to) } else { (@to, @from) }
  (dx, dy) = (to.x - from.x, to.y - from.y)
  (x, y) = (point.x - from.x, point.y - from.y)
  length_squared = dx * dx + dy * dy
  along = if length_squared > 0.0 {
    ((x * dx + y * dy) / length_squared).clamp(0.0, 1.0)
  } else {
    0.0
  }

  (x - along * dx, y - along * dy)
}
