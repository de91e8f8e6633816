// Exact geometry on the grid. Coordinates are whole numbers, so rounding can never make two tests
// disagree about which side of a wall a point is on.

pub const max_side = 65_536
pub const units_per_cell = 1024

pub type Coordinate = Int where 0 <= it <= max_side * units_per_cell

// A position in 1,024ths of a cell, east and north of the grid's south-west corner.
pub data Position { x: Coordinate, y: Coordinate }
pub data Segment { from: Position, to: Position }

// The corners of a building. The last one is joined to the first.
pub type Outline = List<Position>

// A column or a row of the grid.
pub type Line = Int where 0 <= it < max_side
pub data Cell { x: Line, y: Line }

pub fn Cell.center(self) -> Position {
  half = units_per_cell / 2
  Position { x: @x * units_per_cell + half, y: @y * units_per_cell + half }
}

pub fn edge(outline: [Position], corner: Size) -> Segment {
  require corner < outline.size

  next = if corner + 1 == outline.size { 0 } else { corner + 1 }
  Segment { from: outline[corner], to: outline[next] }
}

// Is positive for a point on the segment's left, negative on its right, and 0 in line with it.
fn Segment.side_of(self, point: Position) -> Int {
  (@to.x - @from.x) * (point.y - @from.y) - (@to.y - @from.y) * (point.x - @from.x)
}

fn Segment.is_to_one_side_of(self, line: Segment) -> Bool {
  (first, second) = (line.side_of(@from), line.side_of(@to))
  (first > 0 and second > 0) or (first < 0 and second < 0)
}

// Returns whether two segments cross or touch.
pub fn Segment.meets(self, other: Segment) -> Bool {
  max(@from.x, @to.x) >= min(other.from.x, other.to.x)
    and min(@from.x, @to.x) <= max(other.from.x, other.to.x)
    and max(@from.y, @to.y) >= min(other.from.y, other.to.y)
    and min(@from.y, @to.y) <= max(other.from.y, other.to.y)
    and not @is_to_one_side_of(other)
    and not other.is_to_one_side_of(self)
}

// A point that's `part / whole` of the way along a segment, multiplied by `whole`.
spec fn Segment.point_along(self, part: Int, whole: Int) -> (Int, Int) {
  (@from.x * whole + (@to.x - @from.x) * part, @from.y * whole + (@to.y - @from.y) * part)
}

// The claims on walls rest on `meets`, so this shows that it never misses a crossing, wherever it
// is.
pub proof fn no_crossing_is_missed(
  wall: Segment,
  path: Segment,
  along_wall: Int,
  along_path: Int,
  whole: Int,
) {
  require whole > 0, 0 <= along_wall <= whole, 0 <= along_path <= whole
  require wall.point_along(along_wall, whole) == path.point_along(along_path, whole)
  claim wall.meets(path)

  // The shared point is in line with each segment, so the other's ends aren't both on one side.
  signs_differ(wall.side_of(path.from), wall.side_of(path.to), along_path, whole)
  signs_differ(path.side_of(wall.from), path.side_of(wall.to), along_wall, whole)

  // It's also in the box around each, so those overlap.
  spec shared = wall.point_along(along_wall, whole)
  prove min(path.from.x, path.to.x) * whole <= shared.0 <= max(path.from.x, path.to.x) * whole
  prove min(path.from.y, path.to.y) * whole <= shared.1 <= max(path.from.y, path.to.y) * whole
}

proof fn signs_differ(first: Int, second: Int, part: Int, whole: Int) {
  require whole > 0, 0 <= part <= whole, first * (whole - part) + second * part == 0
  claim not (first > 0 and second > 0) and not (first < 0 and second < 0)
}

pub spec fn touches(outline: [Position], path: Segment) -> Bool {
  any corner in 0..outline.size {
    Segment {
      from: outline[corner],
      to: outline[if corner + 1 == outline.size { 0 } else { corner + 1 }],
    }.meets(path)
  }
}

// Returns whether a path touches one of the outline's walls.
pub fn blocks(outline: [Position], path: Segment) -> Bool {
  claim result == touches(outline, path)

  for corner in 0..outline.size {
    if edge(outline, corner).meets(path) { return true }
  }

  false
}

// Returns whether a point is inside an outline or on it, by counting the walls to its east.
pub fn encloses(outline: [Position], point: Position) -> Bool {
  claim never panics

  // Nothing outside the box around an outline is inside it.
  claim if result {
    any corner in outline { corner.x <= point.x }
  }

  claim if result {
    any corner in outline { corner.x >= point.x }
  }

  claim if result {
    any corner in outline { corner.y <= point.y }
  }

  claim if result {
    any corner in outline { corner.y >= point.y }
  }

  var is_inside = false
  for corner in 0..outline.size {
    // A point that's west of the whole outline counts each wall that crosses its row.
    invariant if outline.size > 0 and every other in outline { other.x > point.x } {
      is_inside
        == ((outline[0].y > point.y)
          != (outline[if corner == outline.size { 0 } else { corner }].y > point.y))
    }

    invariant if is_inside {
      any other in outline { other.x >= point.x }
    }

    wall = edge(outline, corner)
    if wall.meets(Segment { from: point, to: point }) { return true }

    ends_above = wall.to.y > point.y
    if (wall.from.y > point.y) != ends_above and (wall.side_of(point) > 0) == ends_above {
      is_inside = not is_inside
    }
  }

  is_inside
}
