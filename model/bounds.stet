// The box around some points, with its sides running north and east.

import ./points { tolerance }
import ./site { Point }

// The south-west and north-east corners.
pub data Bounds { low: Point, high: Point }

pub fn Bounds.around(points: [Point]) -> Bounds {
  require not points.is_empty()

  var low = points[0], high = points[0]
  for point in points {
    low = Point { x: min(low.x, point.x), y: min(low.y, point.y) }
    high = Point { x: max(high.x, point.x), y: max(high.y, point.y) }
  }

  Bounds { low, high }
}

// A quick test. If it's false, nothing in one box comes that close to anything in the other.
pub fn Bounds.may_reach(self, other: Bounds, distance: F64) -> Bool {
  margin = distance + tolerance
  @low.x - other.high.x <= margin
    and other.low.x - @high.x <= margin
    and @low.y - other.high.y <= margin
    and other.low.y - @high.y <= margin
}

pub fn Bounds.may_reach_point(self, point: Point, distance: F64) -> Bool {
  @may_reach(Bounds { low: point, high: point }, distance)
}

pub fn Bounds.may_touch(self, other: Bounds) -> Bool { @may_reach(other, 0.0) }
