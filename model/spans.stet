// Straight lines between points that haven't been rounded to the grid.

import ./site { Point }

pub data Span { from: Point, to: Point }

pub fn Span.distance_to(self, point: Point) -> F64 {
  (east, north) = @offset_of(point)
  east.hypot(north)
}

// How far east and north a point is from the span's nearest one.
fn Span.offset_of(self, point: Point) -> (F64, F64) {
  // This rounds the same way whichever end the span was drawn from.
  is_in_order = (@from.x, @from.y) <= (@to.x, @to.y)
  (from, to) = if is_in_order { (@from, @to) } else { (@to, @from) }
  (dx, dy) = (to.x - from.x, to.y - from.y)
  (x, y) = (point.x - from.x, point.y - from.y)
  length_squared = dx * dx + dy * dy
  along = if length_squared > 0.0 {
    ((x * dx + y * dy) / length_squared).clamp(0.0, 1.0)
  } else {
    0.0
  }

  (x - along * dx, y - along * dy)
}
