fn at(x: Coordinate, y: Coordinate) -> Position { Position { x, y } }

fn line(x1: Coordinate, y1: Coordinate, x2: Coordinate, y2: Coordinate) -> Segment {
  Segment { from: at(x1, y1), to: at(x2, y2) }
}

// If two segments between points of a 3 by 3 square meet, they do so at a multiple of 1/840 along
// each, because the determinant is at most 8. This lists those points.
fn points_along(segment: Segment) -> Set<(Int, Int)> {
  Set.of(
    List.filled_by(
      841,
      i => (
        segment.from.x * (840 - i) + segment.to.x * i,
        segment.from.y * (840 - i) + segment.to.y * i,
      ),
    )
  )
}

test "two segments meet exactly when they share a point" {
  segments = List.filled_by(81, i => line(i % 3, i / 3 % 3, i / 9 % 3, i / 27))
  points = segments.map(segment => points_along(segment))
  for i, first in segments {
    for j, second in segments { expect first.meets(second) == points[i].has_any(points[j]) }
  }
}

test "segments across the largest grid don't overflow" {
  far = max_side * units_per_cell
  expect line(0, 0, far, far).meets(line(0, far, far, 0))
  expect not line(0, 0, far, far).meets(line(1, 0, far, far - 1))
}

test "an outline encloses its inside and its walls, whichever way it's drawn" {
  l_shape = [at(1, 1), at(7, 1), at(7, 3), at(3, 3), at(3, 7), at(1, 7)]
  for x in 0..9 {
    for y in 0..9 {
      is_inside = 1 <= x <= 7 and 1 <= y <= 7 and (x <= 3 or y <= 3)
      expect encloses(l_shape, at(x, y)) == is_inside
      expect encloses(l_shape.reversed(), at(x, y)) == is_inside
    }
  }
}

test "the wall from the last corner to the first blocks a path too" {
  triangle = [at(2, 0), at(9, 4), at(2, 8)]
  expect blocks(triangle, line(0, 4, 3, 4))
  expect not blocks(triangle, line(0, 4, 1, 4))
}

type Small = Int where 0 <= it <= 6
type Corners = List<(Small, Small)> where it.size <= 8

// The plain version follows a slanting ray, which is too steep to pass through any corner.
test "any outline is filled by the even-odd rule, even if it crosses itself" (corners: Corners) {
  outline = corners.map(((x, y)) => at(x, y))
  walls = List.filled_by(outline.size, i => Segment {
    from: outline[i],
    to: outline[(i + 1) % outline.size],
  })

  for x in 0..8 {
    for y in 0..8 {
      is_on_wall = walls.any(wall => wall.meets(line(x, y, x, y)))
      crossings = walls.count(wall => wall.meets(line(x, y, x + 1, y + 101)))
      expect encloses(outline, at(x, y)) == (is_on_wall or crossings % 2 == 1)
    }
  }
}
