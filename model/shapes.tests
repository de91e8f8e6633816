// Shapes that several modules' tests share.

import ./geometry { Outline, Position }
import ./walls { Extent }

pub const small = Extent { width: 21, height: 18 }

// A coordinate in quarters of a cell, so that generated walls often pass exactly through centers.
pub type Quarter = Int where 12 <= it <= 60
pub type Sketch = List<(Quarter, Quarter)> where it.size <= 6
pub type Sketches = List<Sketch> where it.size <= 3

pub fn outline_of(sketch: [(Quarter, Quarter)]) -> Outline {
  sketch.map(((x, y)) => Position { x: x * 256, y: y * 256 })
}

// A rectangle, measured in cells.
pub fn block(west: Int, south: Int, east: Int, north: Int) -> Outline {
  [(west, south), (east, south), (east, north), (west, north)].map(((x, y)) => {
    Position { x: x * 1024, y: y * 1024 }
  })
}

// A slanted yard around the cell (9, 9), whose four walls have no thickness at all.
pub fn paper_yard() -> List<Outline> {
  corners = outline_of([(37, 15), (59, 35), (40, 58), (14, 41)])
  List.filled_by(4, i => [corners[i], corners[(i + 1) % 4], corners[i]])
}
