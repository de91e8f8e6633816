// Streams and mixes the air of one layout, on the nine-direction lattice (D2Q9).
//
// The equilibrium is the incompressible one, collisions are recursively regularized, and eddies
// that are smaller than a cell are left to a Smagorinsky viscosity. Lengths are in cells and times
// are in steps.

part air_rules

import parallel
import ./geometry { Cell }
import ./walls { Direction, Extent, Side, Walls }

pub data Velocity { east: F32, north: F32 }

pub fn Velocity.speed(self) -> F32 { (@east * @east + @north * @north).sqrt() }

// Past either limit the lattice no longer behaves like air, even while its numbers are finite.
// Sound travels at 0.577 cells a step, and still air has a density of 1.
const max_speed: F32 = 0.4
const max_density_change: F32 = 0.5

const smagorinsky_constant = 0.17

// A cell holds the air that's moving in each Direction, in that order, and then the air at rest.
// Each amount is stored as its difference from still air, which keeps an F32's precision for the
// wind.
const planes = 9
const at_rest = 8

const lanes = 16

pub type Air {
  pub readonly walls: Walls,
  // For each cell, the share of its speed that air loses in a step, for each unit of speed.
  pub readonly drag: List<F32>,
  // For each column and each row, how much of the air is replaced by the open wind in a step.
  column_fade: List<F32>,
  row_fade: List<F32>,
  relaxation_time: F32,
  // Each row of the grid is stored as nine planes, so that a thread can have a row to itself.
  amounts: List<F32>,
  scratch: List<F32>,
}
  claim @amounts.size == planes * @walls.extent.cell_count() and @scratch.size == @amounts.size
  claim @drag.size == @walls.extent.cell_count()
  claim @column_fade.size == @walls.extent.width and @row_fade.size == @walls.extent.height

// Starts with still air. The open wind enters through a band of `border` cells around the grid,
// which also soaks up wakes and sound waves that would otherwise echo.
pub fn Air.new(take walls: Walls, take drag: List<F32>, border: Size, viscosity: F64) -> Air {
  require drag.size == walls.extent.cell_count(), border > 1
  claim result.is_still()

  extent = walls.extent
  Air {
    walls,
    drag,
    column_fade: fades(extent.width, border),
    row_fade: fades(extent.height, border),
    relaxation_time: F32(0.5 + 3.0 * viscosity),
    amounts: List.filled(planes * extent.cell_count(), F32(0)),
    scratch: List.filled(planes * extent.cell_count(), F32(0)),
  }
}

// Makes the air still again, as it was when it was new.
pub fn Air.calm(edit self) {
  claim @is_still() and @is_in_same_place_as(old self)

  @amounts.fill(0.0)
  @scratch.fill(0.0)
}

// The outermost cells are never stepped, so the ones next to them are wholly replaced.
fn fades(side: Side, border: Size) -> List<F32> {
  List.filled_by(side, i => {
    from_edge = max(min(i, side - 1 - i), 1)
    depth = F32(max(border - from_edge, 0)) / F32(border - 1)
    depth * depth * depth
  })
}

pub fn Air.velocity(self, cell: Cell) -> Velocity {
  claim if @walls.extent.surrounds(cell) { identical(result, @velocity_in(cell)) }

  width = @walls.extent.width
  row = @amounts.chunk(cell.y, planes * width)
  var moving = [F32(0); 8]
  for plane in 0..8 { moving[plane] = row[plane * width + cell.x] }

  velocity_of(moving)
}

// Takes one step, and returns whether every cell is still within the model's limits.
pub fn Air.step(edit self, open_wind: Velocity) -> Bool {
  // A bad cell is noticed wherever it is, and no air crosses a closed link.
  claim result == (old self).stays_sound()
  claim @follows(old self, open_wind)

  spec before = self
  Extent { width, height } = @walls.extent
  var is_row_stable = List.filled(height, true)
  edit next = @scratch[..]
  parallel.each_index(height, y => {
    invariant every cell: Cell {
      if before.walls.extent.surrounds(cell) and cell.y < y {
        every plane in 0..planes {
          identical(
            next[cell.y * (planes * width) + plane * width + cell.x],
            before.next_in(cell, open_wind)[plane],
          )
        }
      }
    }

    invariant every done in 0..height {
      is_row_stable[done]
        == (not 0 < done < min(y, height - 1)
          or every x in 1..width - 1 { is_sound(before.arrivals(Cell { x, y: done })) })
    }

    if 0 < y < height - 1 {
      row = Row {
        width,
        south: @amounts.chunk(y - 1, planes * width),
        here: @amounts.chunk(y, planes * width),
        north: @amounts.chunk(y + 1, planes * width),
        closed: @walls.closed.chunk(y, width),
        drag: @drag.chunk(y, width),
        column_fade: @column_fade,
        fade: @row_fade[y],
      }

      prove every x in 1..width - 1 { identical(row.stream(x), before.arrivals(Cell { x, y })) }
      prove every x in 1..width - 1 {
        identical(
          row.next_in(x, @relaxation_time, open_wind),
          before.next_in(Cell { x, y }, open_wind),
        )
      }

      is_row_stable[y] =
        step_row(row, @relaxation_time, open_wind, edit next.chunk(y, planes * width))
    }
  })

  swap(edit @amounts, edit @scratch)
  is_row_stable.all(is_stable => is_stable)
}

// All that a step reads to work out one row.
data Row {
  width: Side,
  south: [F32],
  here: [F32],
  north: [F32],
  closed: [u8],
  drag: [F32],
  column_fade: [F32],
  fade: F32,
}

simd fn step_row(row: Row, relaxation_time: F32, open_wind: Velocity, edit out: [F32]) -> Bool {
  require row.south.size == planes * row.width, row.north.size == planes * row.width
  require row.here.size == planes * row.width, out.size == planes * row.width
  require row.closed.size == row.width, row.drag.size == row.width
  require row.column_fade.size == row.width
  claim result == every x in 1..row.width - 1 { is_sound(row.stream(x)) }
  claim every x in 1..row.width - 1 {
    every plane in 0..planes {
      identical(out[plane * row.width + x], row.next_in(x, relaxation_time, open_wind)[plane])
    }
  }

  var is_unstable = [u32(0); lanes]
  for start in 1..row.width - 1 by lanes {
    invariant (every lane in 0..lanes { is_unstable[lane] == 0 })
      == every x in 1..min(start, row.width - 1) { is_sound(row.stream(x)) }
    invariant every x in 1..min(start, row.width - 1) {
      every plane in 0..planes {
        identical(out[plane * row.width + x], row.next_in(x, relaxation_time, open_wind)[plane])
      }
    }

    // The last block overlaps the one before it, and writes the same values there again.
    first = min(start, row.width - 1 - lanes)
    var block = [[F32(0); lanes]; planes]
    for k in 0..lanes {
      invariant (every lane in 0..lanes { is_unstable[lane] == 0 })
        == every x in 1..max(start, first + k) { is_sound(row.stream(x)) }
      invariant every done in 0..k {
        every plane in 0..planes {
          identical(
            block[plane][done],
            row.next_in(first + done, relaxation_time, open_wind)[plane],
          )
        }
      }

      x = first + k
      arrived = moments_of(row.stream(x))
      prove arrived.is_within_limits() == is_sound(row.stream(x))
      is_unstable[k] |= if arrived.is_within_limits() { 0 } else { 1 }

      fade = if row.column_fade[x] > row.fade { row.column_fade[x] } else { row.fade }
      leaving = arrived.mixed(relaxation_time).slowed(row.drag[x]).faded(fade, open_wind).amounts()
      prove identical(leaving, row.next_in(x, relaxation_time, open_wind))
      for plane in 0..planes { block[plane][k] = leaving[plane] }
    }

    store(block, row.width, first, edit out)
  }

  is_unstable.all(flag => flag == 0)
}

// Copies a block into each of a row's planes, from the column `first`.
inline fn store(block: [[F32; lanes]; planes], width: Side, first: Int, edit out: [F32]) {
  proved require out.size == planes * width and 0 <= first <= width - lanes
  claim every plane in 0..planes {
    every x in 0..width {
      identical(
        out[plane * width + x],
        if first <= x < first + lanes {
          block[plane][x - first]
        } else {
          (old out)[plane * width + x]
        },
      )
    }
  }

  for plane in 0..planes {
    invariant every p in 0..planes {
      every x in 0..width {
        identical(
          out[p * width + x],
          if p < plane and first <= x < first + lanes {
            block[p][x - first]
          } else {
            (old out)[p * width + x]
          },
        )
      }
    }

    for k in 0..lanes { out[plane * width + first + k] = block[plane][k] }
  }
}

spec fn Row.next_in(self, x: Int, relaxation_time: F32, open_wind: Velocity) -> [F32; planes] {
  collided(@stream(x), relaxation_time, @drag[x], (@column_fade[x], @fade), open_wind)
}

// Returns the air that arrives at a cell.
inline fn Row.stream(self, x: Int) -> [F32; planes] {
  [
    @arriving(x, :east, :west, @here),
    @arriving(x, :north, :south, @south),
    @arriving(x, :north_east, :south_west, @south),
    @arriving(x, :north_west, :south_east, @south),
    @arriving(x, :west, :east, @here),
    @arriving(x, :south, :north, @north),
    @arriving(x, :south_west, :north_east, @north),
    @arriving(x, :south_east, :north_west, @north),
    @here[at_rest * @width + x],
  ]
}

// Air comes from the neighbor behind it. If that link is closed, the cell's own air bounces back.
inline fn Row.arriving(self, x: Int, toward: Direction, behind: Direction, source: [F32]) -> F32 {
  bounced = @here[Int(behind) * @width + x]
  streamed = source[Int(toward) * @width + x + behind.dx]
  if (@closed[x] & behind.bit()) != 0 { bounced } else { streamed }
}

// What a collision keeps of a cell's air. `stretch` and `shear` are the stress that's out of
// equilibrium. The stress from compression is dropped, which damps sound.
data Moments { density: F32, velocity: Velocity, stretch: F32, shear: F32 }

inline fn velocity_of(moving: [F32; 8]) -> Velocity {
  [e, n, ne, nw, w, s, sw, se] = moving
  Velocity { east: (e - w) + (ne - sw) - (nw - se), north: (n - s) + (ne - sw) + (nw - se) }
}

inline fn moments_of(amounts: [F32; planes]) -> Moments {
  [e, n, ne, nw, w, s, sw, se, resting] = amounts
  velocity = velocity_of([e, n, ne, nw, w, s, sw, se])
  Velocity { east, north } = velocity
  Moments {
    density: resting + (e + w) + (n + s) + ((ne + sw) + (nw + se)),
    velocity,
    stretch: 0.5 * ((e + w) - (n + s) - east * east + north * north),
    shear: (ne + sw) - (nw + se) - east * north,
  }
}

// A NaN fails both comparisons.
inline fn Moments.is_within_limits(self) -> Bool {
  (@velocity.speed() <= max_speed) & (@density.abs() <= max_density_change)
}

inline fn Moments.mixed(self, relaxation_time: F32) -> Moments {
  stress = (@stretch * @stretch + @shear * @shear).sqrt()
  eddies = F32(36.0 * smagorinsky_constant * smagorinsky_constant) * stress
  kept = 1.0 - 2.0 / (relaxation_time + (relaxation_time * relaxation_time + eddies).sqrt())
  Moments { ..self, stretch: @stretch * kept, shear: @shear * kept }
}

// Dividing means that no drag, however strong, can turn the air around.
inline fn Moments.slowed(self, drag: F32) -> Moments {
  kept = 1.0 / (1.0 + drag * @velocity.speed())
  Moments {
    ..self,
    velocity: Velocity { east: @velocity.east * kept, north: @velocity.north * kept },
  }
}

inline fn Moments.faded(self, fade: F32, open_wind: Velocity) -> Moments {
  kept = 1.0 - fade
  Moments {
    density: @density * kept,
    velocity: Velocity {
      east: @velocity.east * kept + open_wind.east * fade,
      north: @velocity.north * kept + open_wind.north * fade,
    },
    stretch: @stretch * kept,
    shear: @shear * kept,
  }
}

// The higher moments, `xxy` to `xxyy`, carry the stress along with the wind. Without them, ripples
// grow by themselves in any air that's faster than about 0.06, and would be counted as gusts.
inline fn Moments.amounts(self) -> [F32; planes] {
  Velocity { east, north } = @velocity
  xx = east * east + @stretch
  yy = north * north - @stretch
  xy = east * north + @shear
  xxy = north * xx + 2.0 * east * @shear
  xyy = east * yy + 2.0 * north * @shear
  xxyy = north * xxy + east * (2.0 * north * @shear - east * @stretch)

  along_x = (@density + 3.0 * xx - 1.5 * yy) * (1.0 / 9.0) - 0.5 * xxyy
  along_y = (@density + 3.0 * yy - 1.5 * xx) * (1.0 / 9.0) - 0.5 * xxyy
  diagonal = (@density + 3.0 * (xx + yy)) * (1.0 / 36.0) + 0.25 * xxyy
  (to_east, to_north) = (east * (1.0 / 3.0) - 0.5 * xyy, north * (1.0 / 3.0) - 0.5 * xxy)
  to_north_east = (north + east) * (1.0 / 12.0) + 0.25 * (xxy + xyy)
  to_north_west = (north - east) * (1.0 / 12.0) + 0.25 * (xxy - xyy)
  [
    along_x + to_east,
    along_y + to_north,
    diagonal + 0.25 * xy + to_north_east,
    diagonal - 0.25 * xy + to_north_west,
    along_x - to_east,
    along_y - to_north,
    diagonal + 0.25 * xy - to_north_east,
    diagonal - 0.25 * xy - to_north_west,
    (@density - 1.5 * (xx + yy)) * (4.0 / 9.0) + xxyy,
  ]
}
