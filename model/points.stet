// Distances between points that haven't been rounded to the grid.

import ./site { Point }

// Lengths that differ by less than a micrometer count as equal. A map's decimals are rounded in
// binary, which would otherwise decide whether a lane is 1 m wide, or a turned terrace is flush.
pub const tolerance = 1e-6

pub fn distance_between(from: Point, to: Point) -> F64 { (to.x - from.x).hypot(to.y - from.y) }

// Returns whether two points are within the tolerance of each other.
pub fn coincide(first: Point, second: Point) -> Bool {
  distance_between(first, second) <= tolerance
}
