// Air moves along the links between the centers of neighboring cells. A building closes each link
// that its outline touches, so even one that's far thinner than a cell lets nothing through.

import ./geometry { Cell, Line, Outline, Position, Segment, blocks, encloses, touches }

pub table Direction | dx: Int | dy: Int {
  east              | 1       | 0
  north             | 0       | 1
  north_east        | 1       | 1
  north_west        | -1      | 1
  west              | -1      | 0
  south             | 0       | -1
  south_west        | -1      | -1
  south_east        | 1       | -1
}

pub inline fn Direction.bit(self) -> u8 { u8(1) << Int(self) }

pub const all_closed: u8 = 255

// The air is stepped in blocks of 16 cells, between a fixed cell at each end of a row.
pub type Side = Int where 18 <= it <= geometry.max_side

// The size of a grid. Its cells are stored in rows, from south to north and then west to east.
pub data Extent { width: Side, height: Side }

pub fn Extent.cell_count(self) -> Size { @width * @height }
pub fn Extent.index(self, cell: Cell) -> Size { cell.y * @width + cell.x }

// Returns whether a cell has a neighbor on every side.
pub fn Extent.surrounds(self, cell: Cell) -> Bool {
  0 < cell.x < @width - 1 and 0 < cell.y < @height - 1
}

pub type Walls {
  pub readonly extent: Extent,
  // For each cell, a bit for each direction in which air can't leave or arrive.
  pub readonly closed: List<u8>,
} where closed.size == extent.cell_count()

// Each link from the cell that touches the outline has its bit set.
spec fn keeps_out(closed: u8, outline: [Position], cell: Cell) -> Bool {
  every direction: Direction {
    if touches(outline, link(cell, direction)) { (closed & direction.bit()) != 0 }
  }
}

spec fn is_sealed(closed: [u8], extent: Extent, outline: [Position]) -> Bool {
  every cell: Cell {
    if extent.surrounds(cell) { keeps_out(closed[extent.index(cell)], outline, cell) }
  }
}

// No link that touches the outline is open, in any cell whose air is stepped.
pub spec fn Walls.seals(self, outline: [Position]) -> Bool { is_sealed(@closed, @extent, outline) }

// The outlines have to stay at least two cells from the grid's edge, where nothing is closed.
pub fn Walls.new(extent: Extent, outlines: [Outline]) -> Walls {
  claim result.extent == extent
  claim every outline in outlines { result.seals(outline) }

  var closed = List.filled(extent.cell_count(), u8(0))
  for done, outline in outlines {
    invariant every earlier in outlines[..done] { is_sealed(closed, extent, earlier) }

    seal(edit closed, extent, outline)
  }

  Walls { extent, closed }
}

spec fn has_all_of(closed: [u8], earlier: [u8]) -> Bool {
  every i in 0..earlier.size {
    every direction: Direction {
      if (earlier[i] & direction.bit()) != 0 { (closed[i] & direction.bit()) != 0 }
    }
  }
}

fn seal(edit closed: [u8], extent: Extent, outline: [Position]) {
  require closed.size == extent.cell_count()
  claim is_sealed(closed, extent, outline) and has_all_of(closed, old closed)

  (first, last) = cells_near(outline)
  for y in max(first.y, 1)..min(last.y + 1, extent.height - 1) {
    for x in max(first.x, 1)..min(last.x + 1, extent.width - 1) {
      invariant every done: Cell {
        if extent.surrounds(done) and (done.y < y or (done.y == y and done.x < x)) {
          keeps_out(closed[extent.index(done)], outline, done)
        }
      }

      cell = Cell { x, y }
      closed[extent.index(cell)] |= links_closed_by(outline, cell)
    }
  }
}

// A solid cell has no open link, so it never holds any wind.
pub fn Walls.is_solid(self, cell: Cell) -> Bool { @closed[@extent.index(cell)] == all_closed }

// Returns two corners of a box that holds every cell whose links could reach the outline.
fn cells_near(outline: [Position]) -> (Cell, Cell) {
  claim every cell: Cell {
    if 0 < cell.x < geometry.max_side - 1
        and 0 < cell.y < geometry.max_side - 1
        and not (result.0.x <= cell.x <= result.1.x and result.0.y <= cell.y <= result.1.y) {
      keeps_out(0, outline, cell)
    }
  }

  var west = geometry.max_side - 1, south = geometry.max_side - 1, east = 0, north = 0
  for done, corner in outline {
    invariant every seen in outline[..done] {
      west <= max(seen.x / geometry.units_per_cell - 1, 0)
        and east > seen.x / geometry.units_per_cell
        and south <= max(seen.y / geometry.units_per_cell - 1, 0)
        and north > seen.y / geometry.units_per_cell
    }

    (x, y) = (corner.x / geometry.units_per_cell, corner.y / geometry.units_per_cell)
    (west, south) = (min(west, max(x - 1, 0)), min(south, max(y - 1, 0)))
    (east, north) = (max(east, x + 1), max(north, y + 1))
  }

  last = geometry.max_side - 1
  (Cell { x: west, y: south }, Cell { x: min(east, last), y: min(north, last) })
}

fn links_closed_by(outline: [Position], cell: Cell) -> u8 {
  require 0 < cell.x < geometry.max_side - 1, 0 < cell.y < geometry.max_side - 1
  claim keeps_out(result, outline, cell)

  if encloses(outline, cell.center()) { return all_closed }

  var closed: u8 = 0
  for done, direction in Direction.all {
    invariant every earlier: Direction {
      if Int(earlier) < done and touches(outline, link(cell, earlier)) {
        (closed & earlier.bit()) != 0
      }
    }

    if blocks(outline, link(cell, direction)) { closed |= direction.bit() }
  }

  closed
}

fn link(cell: Cell, direction: Direction) -> Segment {
  neighbor = Cell { x: cell.x + direction.dx, y: cell.y + direction.dy }
  Segment { from: cell.center(), to: neighbor.center() }
}
