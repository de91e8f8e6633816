// Air moves along the links between the centers of neighboring cells. A building closes each link
// that its outline touches, so even one that's far thinner than a cell lets nothing through.

import ./geometry { Cell, Line, Outline, Position, Segment, blocks, encloses, touches }

pub table Direction | dx: Int | dy: Int {
  east              | 1       | 0
  north             | 0       | 1
  north_east        | 1       | 1
  north_west        | -1      | 1
  west              | -1      | 0
  south             | 0       | -1
  south_west        | -1      | -1
  south_east        | 1       | -1
}

pub inline fn Direction.bit(self) -> u8 { u8(1) << Int(self) }

pub const all_closed: u8 = 255

// The air is stepped in blocks of 16 cells, between a fixed cell at each end of a row.
pub type Side = Int where 18 <= it <= geometry.max_side

// The size of a grid. Its cells are stored in rows, from south to north and then west to east.
pub data Extent { width: Side, height: Side }

pub fn Extent.cell_count(self) -> Size { @width * @height }
pub fn Extent.index(self, cell: Cell) -> Size { cell.y * @width + cell.x }

// Returns whether a cell has a neighbor on every side.
pub fn Extent.surrounds(self, cell: Cell) -> Bool {
  0 < cell.x < @width - 1 and 0 < cell.y < @height - 1
}

pub type Walls {
  pub readonly extent: Extent,
  // For each cell, a bit for each direction in which air can't leave or arrive.
  pub readonly closed: List<u8>,
} where closed.size == extent.cell_count()

pub spec fn is_closed(links: u8, direction: Direction) -> Bool { (links & direction.bit()) != 0 }

// A building stands on the cell's center, or its outline touches this link.
pub spec fn is_in_the_way(outline: [Position], cell: Cell, direction: Direction) -> Bool {
  encloses(outline, cell.center()) or touches(outline, link(cell, direction))
}

// No link that the building is in the way of is open, in any cell whose air is stepped.
pub spec fn Walls.seals(self, outline: [Position]) -> Bool {
  every cell: Cell {
    every direction: Direction {
      if @extent.surrounds(cell) and is_in_the_way(outline, cell, direction) {
        is_closed(@closed[@extent.index(cell)], direction)
      }
    }
  }
}

// The closed links are exactly those that one of the buildings is in the way of.
spec fn are_links_of(closed: [u8], extent: Extent, outlines: [Outline]) -> Bool {
  every cell: Cell {
    every direction: Direction {
      if extent.surrounds(cell) {
        is_closed(closed[extent.index(cell)], direction)
          == any outline in outlines { is_in_the_way(outline, cell, direction) }
      }
    }
  }
}

// The outlines have to stay at least two cells from the grid's edge, where nothing is closed.
pub fn Walls.new(extent: Extent, outlines: [Outline]) -> Walls {
  claim result.extent == extent and are_links_of(result.closed, extent, outlines)
  claim every outline in outlines { result.seals(outline) }

  var closed = List.filled(extent.cell_count(), u8(0))
  for outline in outlines { seal(edit closed, extent, outline) }

  Walls { extent, closed }
}

// A cell's links are as they were, except that those that the outline is in the way of are closed.
spec fn adds_outline(links: u8, earlier: u8, outline: [Position], cell: Cell) -> Bool {
  every direction: Direction {
    is_closed(links, direction)
      == (is_closed(earlier, direction) or is_in_the_way(outline, cell, direction))
  }
}

fn seal(edit closed: [u8], extent: Extent, outline: [Position]) {
  require closed.size == extent.cell_count()
  claim every cell: Cell {
    if extent.surrounds(cell) {
      adds_outline(closed[extent.index(cell)], (old closed)[extent.index(cell)], outline, cell)
    }
  }

  (first, last) = cells_near(outline)
  for y in max(first.y, 1)..min(last.y + 1, extent.height - 1) {
    for x in max(first.x, 1)..min(last.x + 1, extent.width - 1) {
      invariant every other: Cell {
        if extent.surrounds(other) {
          (links, earlier) = (closed[extent.index(other)], (old closed)[extent.index(other)])
          if other.y < y or (other.y == y and other.x < x) {
            adds_outline(links, earlier, outline, other)
          } else {
            links == earlier
          }
        }
      }

      cell = Cell { x, y }
      closed[extent.index(cell)] |= links_closed_by(outline, cell)
    }
  }
}

// Air can reach the cell by at least one link.
pub spec fn Walls.is_open(self, cell: Cell) -> Bool {
  @closed.get(@extent.index(cell)) is some(links)
    and any way: Direction { not is_closed(links, way) }
}

// A solid cell has no open link, so it never holds any wind.
pub fn Walls.is_solid(self, cell: Cell) -> Bool {
  claim result == not @is_open(cell)

  @closed[@extent.index(cell)] == all_closed
}

pub fn Walls.has_closed_link(self, cell: Cell) -> Bool { @closed[@extent.index(cell)] != 0 }

// Returns two corners of a box that holds every cell whose links could reach the outline.
fn cells_near(outline: [Position]) -> (Cell, Cell) {
  claim every cell: Cell {
    if 0 < cell.x < geometry.max_side - 1
        and 0 < cell.y < geometry.max_side - 1
        and not (result.0.x <= cell.x <= result.1.x and result.0.y <= cell.y <= result.1.y) {
      adds_outline(0, 0, outline, cell)
    }
  }

  var west = geometry.max_side - 1, south = geometry.max_side - 1, east = 0, north = 0
  for done, corner in outline {
    invariant every seen in outline[..done] {
      west <= max(seen.x / geometry.units_per_cell - 1, 0)
        and east > seen.x / geometry.units_per_cell
        and south <= max(seen.y / geometry.units_per_cell - 1, 0)
        and north > seen.y / geometry.units_per_cell
    }

    (x, y) = (corner.x / geometry.units_per_cell, corner.y / geometry.units_per_cell)
    (west, south) = (min(west, max(x - 1, 0)), min(south, max(y - 1, 0)))
    (east, north) = (max(east, x + 1), max(north, y + 1))
  }

  last = geometry.max_side - 1
  (Cell { x: west, y: south }, Cell { x: min(east, last), y: min(north, last) })
}

fn links_closed_by(outline: [Position], cell: Cell) -> u8 {
  require 0 < cell.x < geometry.max_side - 1, 0 < cell.y < geometry.max_side - 1
  claim adds_outline(result, 0, outline, cell)

  if encloses(outline, cell.center()) { return all_closed }

  var closed: u8 = 0
  for done, direction in Direction.all {
    invariant every earlier: Direction {
      is_closed(closed, earlier) == (Int(earlier) < done and touches(outline, link(cell, earlier)))
    }

    if blocks(outline, link(cell, direction)) { closed |= direction.bit() }
  }

  closed
}

fn link(cell: Cell, direction: Direction) -> Segment {
  neighbor = Cell { x: cell.x + direction.dx, y: cell.y + direction.dy }
  Segment { from: cell.center(), to: neighbor.center() }
}
