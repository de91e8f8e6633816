// Gathers the samples of every cell into a flow field.

import ./air { Air, Velocity }
import ./geometry { Cell }
import ./grid { Grid, border }
import ./site { Point }

// Speeds are in meters a second, over the same samples as the comfort counts.
pub data FlowCell {
  // The mean velocity.
  east: F32,
  north: F32,
  peak_speed: F32,
  is_solid: Bool,
}

// One layout in one wind. North is up, whatever the wind's direction.
pub data Field {
  // The south-west corner of the first cell, on the map.
  origin: Point,
  cell_size: F64,
  columns: Size,
  rows: Size,
  // A cell is at `row * columns + column`. Rows run from south to north, and columns west to east.
  cells: List<FlowCell>,
}

// The sums are F64s, since an F32 would stop growing long before a million samples.
data Total { east: F64 = 0.0, north: F64 = 0.0, peak_speed: F32 = 0.0 }

pub type Flow { pub readonly grid: Grid, totals: List<Total>, pub readonly samples: Size = 0 }
  claim @totals.size == columns_of(@grid) * rows_of(@grid)
  claim if @samples == 0 {
    every total in @totals { identical(total, Total {}) }
  }

// The cell of the grid that's at a position in a field.
spec fn Flow.cell_at(self, index: Int) -> Cell {
  Cell { x: index % columns_of(@grid) + border, y: index / columns_of(@grid) + border }
}

spec fn Total.plus(self, velocity: Velocity) -> Total {
  Total {
    east: @east + F64(velocity.east),
    north: @north + F64(velocity.north),
    peak_speed: max(@peak_speed, velocity.speed()),
  }
}

// This flow has one more sample than `before`, and each cell's is of its own air.
pub spec fn Flow.adds(self, before: Flow, air: Air) -> Bool {
  @samples == before.samples + 1 and identical(@grid, before.grid) and every i, total in @totals {
    identical(total, before.totals[i].plus(air.velocity(@cell_at(i))))
  }
}

pub fn Flow.new(on: Grid) -> Flow {
  claim result.samples == 0 and identical(result.grid, on)

  Flow { grid: on, totals: List.filled(columns_of(on) * rows_of(on), Total {}) }
}

pub fn Flow.sample(edit self, air: Air) {
  claim @adds(old self, air)

  columns = columns_of(@grid)
  @totals.parallel_chunks(columns, (start, edit row) => {
    y = start / columns + border
    for column, edit total in row {
      velocity = air.velocity(Cell { x: column + border, y })
      total.east += velocity.east
      total.north += velocity.north
      total.peak_speed = max(total.peak_speed, velocity.speed())
    }
  })

  @samples += 1
}

// `scale` converts cells a step to meters a second.
pub fn Flow.field(self, air: Air, scale: F64) -> Field {
  require @samples > 0
  claim result.cells.size == result.columns * result.rows == @totals.size
  claim every i, cell in result.cells {
    identical(cell.east, F32(@totals[i].east * scale / F64(@samples)))
      and identical(cell.north, F32(@totals[i].north * scale / F64(@samples)))
      and identical(cell.peak_speed, F32(F64(@totals[i].peak_speed) * scale))
      and cell.is_solid == air.walls.is_solid(@cell_at(i))
  }

  columns = columns_of(@grid)
  cells = List.filled_by(@totals.size, i => FlowCell {
    east: F32(@totals[i].east * scale / F64(@samples)),
    north: F32(@totals[i].north * scale / F64(@samples)),
    peak_speed: F32(F64(@totals[i].peak_speed) * scale),
    is_solid: air.walls.is_solid(Cell { x: i % columns + border, y: i / columns + border }),
  })

  Field {
    origin: @grid.on_map(Point { x: F64(border), y: F64(border) }),
    cell_size: @grid.cell_size,
    columns,
    rows: rows_of(@grid),
    cells,
  }
}

fn columns_of(on: Grid) -> Size { on.extent.width - 2 * border }
fn rows_of(on: Grid) -> Size { on.extent.height - 2 * border }
