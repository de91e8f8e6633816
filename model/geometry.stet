// Exact geometry on the grid. Coordinates are whole numbers, so rounding can never make two tests
// disagree about which side of a wall a point is on.

pub const max_side = 65_536
pub const units_per_cell = 1024

pub type Coordinate = Int where 0 <= it <= max_side * units_per_cell

// A position in 1,024ths of a cell, east and north of the grid's south-west corner.
pub data Position { x: Coordinate, y: Coordinate }
pub data Segment { from: Position, to: Position }

// The corners of a building. The last one is joined to the first.
pub type Outline = List<Position>

// A column or a row of the grid.
pub type Line = Int where 0 <= it < max_side
pub data Cell { x: Line, y: Line }

pub fn Cell.center(self) -> Position {
  half = units_per_cell / 2
  Position { x: @x * units_per_cell + half, y: @y * units_per_cell + half }
}

pub fn edge(outline: [Position], corner: Size) -> Segment {
  require corner < outline.size

  next = if corner + 1 == outline.size { 0 } else { corner + 1 }
  Segment { from: outline[corner], to: outline[next] }
}

// Is positive for a point on the segment's left, negative on its right, and 0 in line with it.
fn Segment.side_of(self, point: Position) -> Int {
  (@to.x - @from.x) * (point.y - @from.y) - (@to.y - @from.y) * (point.x - @from.x)
}

fn Segment.is_to_one_side_of(self, line: Segment) -> Bool {
  (first, second) = (line.side_of(@from), line.side_of(@to))
  (first > 0 and second > 0) or (first < 0 and second < 0)
}

// Returns whether two segments cross or touch.
pub fn Segment.meets(self, other: Segment) -> Bool {
  max(@from.x, @to.x) >= min(other.from.x, other.to.x)
    and min(@from.x, @to.x) <= max(other.from.x, other.to.x)
    and max(@from.y, @to.y) >= min(other.from.y, other.to.y)
    and min(@from.y, @to.y) <= max(other.from.y, other.to.y)
    and not @is_to_one_side_of(other)
    and not other.is_to_one_side_of(self)
}

pub spec fn touches(outline: [Position], path: Segment) -> Bool {
  any corner in 0..outline.size {
    Segment {
      from: outline[corner],
      to: outline[if corner + 1 == outline.size { 0 } else { corner + 1 }],
    }.meets(path)
  }
}

// Returns whether a path touches one of the outline's walls.
pub fn blocks(outline: [Position], path: Segment) -> Bool {
  claim result == touches(outline, path)

  for corner in 0..outline.size {
    if edge(outline, corner).meets(path) { return true }
  }

  false
}

// Returns whether a point is inside an outline or on it, by counting the walls to its east.
pub fn encloses(outline: [Position], point: Position) -> Bool {
  var is_inside = false
  for corner in 0..outline.size {
    wall = edge(outline, corner)
    if wall.meets(Segment { from: point, to: point }) { return true }

    ends_above = wall.to.y > point.y
    if (wall.from.y > point.y) != ends_above and (wall.side_of(point) > 0) == ends_above {
      is_inside = not is_inside
    }
  }

  is_inside
}
