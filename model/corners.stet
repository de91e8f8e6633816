// Finds the corners of an outline. Map tools add points along straight walls, and rounding one to
// the grid would bend its wall enough to open or close a link.

import ./points { distance_between }
import ./site { Point }
import ./spans { Span }

// Returns the outline without the points that are within a micrometer of a straight wall. It may
// start from another corner. The points of a finely drawn curve are each in line with their
// neighbors, so they're judged against the walls that are kept.
pub fn corners_of(outline: [Point]) -> List<Point> {
  // The westernmost point may be along a wall, but the one that's furthest from it is a corner.
  west = outline.min_by(point => (point.x, point.y)) else return []
  start = furthest(outline, west, west)
  ring = outline[start..] + outline[..start + 1]

  // This goes around the ring, and `done` is the last corner that it has reached. `ends` is a stack
  // of the corners that have been found further on, with the next on top. Both hold positions in
  // the ring. If a straight wall to that next corner misses a point on the way, there's another
  // corner in between, which goes on the stack to be reached first.
  var corners = List<Point>(), done = 0, ends: List<Int> = [ring.size - 1]
  while ends.last() is some(end) {
    (wall, between) = (Span { from: ring[done], to: ring[end] }, ring[done + 1..end])
    if between.all(point => wall.touches(point)) {
      corners.push(wall.from)
      done = end
      _ = ends.pop()
    } else {
      ends.push(done + 1 + furthest(between, wall.from, wall.to))
    }
  }

  without_strays(corners)
}

// Returns the position of the point that's the longest detour on the way from one place to another.
// Unlike the distance from the line between them, that's never the same all along a wall, so it
// picks out a corner. A tie doesn't depend on which way the outline was drawn.
fn furthest(points: [Point], from: Point, to: Point) -> Size {
  points.find_max_by(point => {
    (distance_between(from, point) + distance_between(point, to), point.x, point.y)
  }) else panic("there's a point")
}

// On a very short wall, a point that's a fraction of a micrometer out can be the furthest. This
// drops it, but never two in a row, which could flatten a curve.
fn without_strays(corners: [Point]) -> List<Point> {
  count = corners.size
  is_in_line = List.filled_by(count, i => {
    Span { from: corners[(i + count - 1) % count], to: corners[(i + 1) % count] }.touches(
      corners[i]
    )
  })

  var kept = List<Point>()
  for i, corner in corners {
    if not is_in_line[i] or is_in_line[(i + count - 1) % count] or is_in_line[(i + 1) % count] {
      kept.push(corner)
    }
  }

  kept
}
