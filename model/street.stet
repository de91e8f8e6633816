// One layout, as the grid sees it.

import ./gaps { Warning }
import ./geometry { Cell, Outline, Position, Segment, blocks, encloses, touches, units_per_cell }
import ./grid { Grid }
import ./hedges
import ./site { Layout, Spot }
import ./walls { Direction, Walls, is_closed, is_in_the_way }

// A spot's wind is the fastest in any of these.
pub type Cells = List<Cell> where it.size > 0

// The cells where a spot's wind is measured, or the reason why it can't be.
pub type Probe = in_cells(Cells) | indoors | too_narrow

pub fn Probe.cells(self) -> Cells? {
  if self is :in_cells(cells) { cells } else { none }
}

pub data Street {
  walls: Walls,
  drag: List<F32>,
  // Each of these has an item for each spot.
  probes: List<Probe>,
  warnings: List<Warning?>,
}

pub fn Street.new(layout: Layout, spots: [Spot], grid: Grid) -> Street {
  claim result.probes.size == spots.size and result.walls.extent == grid.extent
  claim every building in layout.buildings { result.walls.seals(grid.outline(building)) }

  // Only the caller's buildings close a link.
  claim every cell: Cell {
    every way: Direction {
      if grid.extent.surrounds(cell)
          and is_closed(result.walls.closed[grid.extent.index(cell)], way) {
        any building in layout.buildings { is_in_the_way(grid.outline(building), cell, way) }
      }
    }
  }

  claim identical(result.drag, hedges.drag_of(layout, grid))
  claim every i, spot in spots {
    (result.probes[i] is :indoors) == any building in layout.buildings {
      encloses(grid.outline(building), grid.position(spot.at))
    }
  }

  // No building stands between a spot and a cell where it's measured, or on that cell.
  claim every i, spot in spots {
    if result.probes[i] is :in_cells(cells) {
      every cell in cells {
        result.walls.is_open(cell) and every building in layout.buildings {
          not touches(grid.outline(building), Segment {
            from: grid.position(spot.at),
            to: cell.center(),
          })
        }
      }
    }
  }

  // Every outdoor spot near one of the gaps has a warning, even a cramped one, and no other has.
  claim result.warnings.size == spots.size and every i, spot in spots {
    if result.probes[i] is :indoors {
      result.warnings[i] is none
    } else {
      found = gaps.near(spots, layout, grid.cell_size)
      gaps.is_warning_at(result.warnings[i], spot.at, found, grid.cell_size)
    }
  }

  outlines = layout.buildings.map(building => grid.outline(building))
  walls = Walls.new(grid.extent, outlines)
  prove every i, building in layout.buildings { outlines[i] == grid.outline(building) }
  probes = spots.map(spot => probe_at(grid.position(spot.at), outlines, walls))
  narrow_gaps = gaps.near(spots, layout, grid.cell_size)
  warnings = List.filled_by(spots.size, i => {
    if probes[i] is :indoors {
      none
    } else {
      gaps.warning_at(spots[i].at, narrow_gaps, grid.cell_size)
    }
  })

  Street { walls, drag: hedges.drag_of(layout, grid), probes, warnings }
}

fn probe_at(at: Position, outlines: [Outline], walls: Walls) -> Probe {
  claim (result is :indoors) == any outline in outlines { encloses(outline, at) }
  claim if result is :in_cells(cells) {
    has_room(at, outlines) and every cell in cells {
      walls.is_open(cell) and every outline in outlines {
        not touches(outline, Segment { from: at, to: cell.center() })
      }
    }
  }

  if outlines.any(outline => encloses(outline, at)) { return :indoors }
  if not has_room(at, outlines) { return :too_narrow }
  :in_cells(cells_to_measure(at, outlines, walls) else return :too_narrow)
}

// The grid all but stops the wind in a gap of three cells or fewer, where a gusty seat would be
// measured as calm. So a seat has to see a whole square of four cells by four, within six of its
// own. One fits in any passage of five cells, and in any square corner, however they're turned.
fn has_room(at: Position, outlines: [Outline]) -> Bool {
  (x, y) = (at.x / units_per_cell, at.y / units_per_cell)
  square(x - 6, y - 6, 10).any(corner => {
    cells = square(corner.x, corner.y, 4)
    cells.all(cell => is_in_sight(at, cell.center(), outlines))
  })
}

// The nearest cell may be inside a building or behind a thin one, where a gusty seat would be
// measured as calm. So only cells in plain sight count. The grid also holds the air back for a cell
// or two from any wall, so a seat near one is measured in all of those, and not just the nearest.
fn cells_to_measure(at: Position, outlines: [Outline], walls: Walls) -> Cells? {
  claim if result is some(cells) {
    every cell in cells {
      walls.is_open(cell) and is_in_sight(at, cell.center(), outlines)
    }
  }

  around = square(at.x / units_per_cell - 1, at.y / units_per_cell - 1, 3)
  in_sight =
    around.filter(cell => not walls.is_solid(cell) and is_in_sight(at, cell.center(), outlines))
  nearest =
    try in_sight.min_by(cell => (cell.center().x - at.x).pow(2) + (cell.center().y - at.y).pow(2))
  if around.any(cell => walls.has_closed_link(cell)) { in_sight } else { [nearest] }
}

fn square(west: Int, south: Int, side: Int) -> List<Cell> {
  List.filled_by(side * side, i => Cell { x: west + i % side, y: south + i / side })
}

fn is_in_sight(from: Position, to: Position, outlines: [Outline]) -> Bool {
  claim result == every outline in outlines { not touches(outline, Segment { from, to }) }

  not outlines.any(outline => blocks(outline, Segment { from, to }))
}
