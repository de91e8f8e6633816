// Gathers the samples of every cell into a flow field.

import ./air { Air }
import ./geometry { Cell }
import ./grid { Grid, border }
import ./site { Point }

// Speeds are in meters a second, over the same samples as the comfort counts.
pub data FlowCell {
  // The mean velocity.
  east: F32,
  north: F32,
  peak_speed: F32,
  is_solid: Bool,
}

// One layout in one wind. North is up, whatever the wind's direction.
pub data Field {
  // The south-west corner of the first cell, on the map.
  origin: Point,
  cell_size: F64,
  columns: Size,
  rows: Size,
  // A cell is at `row * columns + column`. Rows run from south to north, and columns west to east.
  cells: List<FlowCell>,
}

// The sums are F64s, since an F32 would stop growing long before a million samples.
data Total { east: F64 = 0.0, north: F64 = 0.0, peak_speed: F32 = 0.0 }

pub type Flow { grid: Grid, totals: List<Total>, samples: Size = 0 }

pub fn Flow.new(on: Grid) -> Flow {
  Flow { grid: on, totals: List.filled(columns_of(on) * rows_of(on), Total {}) }
}

pub fn Flow.sample(edit self, air: Air) {
  columns = columns_of(@grid)
  @totals.parallel_chunks(columns, (start, edit row) => {
    y = start / columns + border
    for column, edit total in row {
      velocity = air.velocity(Cell { x: column + border, y })
      total.east += velocity.east
      total.north += velocity.north
      total.peak_speed = max(total.peak_speed, velocity.speed())
    }
  })

  @samples += 1
}

// `scale` converts cells a step to meters a second.
pub fn Flow.field(self, air: Air, scale: F64) -> Field {
  require @samples > 0

  columns = columns_of(@grid)
  cells = List.filled_by(@totals.size, i => FlowCell {
    east: F32(@totals[i].east * scale / F64(@samples)),
    north: F32(@totals[i].north * scale / F64(@samples)),
    peak_speed: F32(F64(@totals[i].peak_speed) * scale),
    is_solid: air.walls.is_solid(Cell { x: i % columns + border, y: i / columns + border }),
  })

  Field {
    origin: @grid.on_map(Point { x: F64(border), y: F64(border) }),
    cell_size: @grid.cell_size,
    columns,
    rows: rows_of(@grid),
    cells,
  }
}

fn columns_of(on: Grid) -> Size { on.extent.width - 2 * border }
fn rows_of(on: Grid) -> Size { on.extent.height - 2 * border }
