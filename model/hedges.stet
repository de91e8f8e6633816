// A hedge lets air through, and slows it as a screen would.

import ./geometry
import ./grid { Grid }
import ./site { Hedge, Point }
import ./spans { Span }

// Drag is added up in whole numbers. A sum of floats would depend on the order of the hedges, and
// wakes are so chaotic that its last bit could rank a spot that the proposal hasn't touched.
const units_per_drag = F64(1 << 32)

// Returns the drag in each cell. Where hedges overlap, their drags add up.
pub fn drag_of(hedges: [Hedge], grid: Grid) -> List<F32> {
  var drag = List.filled(grid.extent.cell_count(), 0)
  for hedge in hedges { add_drag(hedge, grid, edit drag) }

  drag.map(units => F32(F64(units) / units_per_drag))
}

fn add_drag(hedge: Hedge, on: Grid, edit drag: [Int]) {
  path = hedge.path.map(point => on.in_cells(point))
  (low, high) = grid.bounds(path) else panic("a checked hedge has a path")

  // A hedge that's thinner than a cell is spread over one, and its edges are blended over another.
  // That gives the same resistance wherever it falls among the cells.
  width = max(hedge.width / on.cell_size, 1.0)
  reach = (width + 1.0) / 2.0
  full_drag = pressure_loss(hedge.porosity) / (2.0 * width)
  for y in line_at(low.y - reach)..=line_at(high.y + reach) {
    for x in line_at(low.x - reach)..=line_at(high.x + reach) {
      center = Point { x: F64(x) + 0.5, y: F64(y) + 0.5 }
      cover = (reach - distance_to_path(center, path)).clamp(0.0, 1.0)
      units = (cover * full_drag * units_per_drag).round()
      drag[y * on.extent.width + x] += units.to_int() else panic("a checked hedge's drag is small")
    }
  }
}

// The pressure that's lost across a screen, as a multiple of the dynamic pressure of the air that
// passes through it.
fn pressure_loss(porosity: F64) -> F64 { (1.0 - porosity) / (porosity * porosity) }

fn line_at(cells: F64) -> geometry.Line {
  cells.floor().to_int(0, geometry.max_side - 1) else panic("the grid covers its hedges")
}

fn distance_to_path(point: Point, path: [Point]) -> F64 {
  if path is [bush] { return Span.at(bush).distance_to(point) }

  var nearest = F64.infinity()
  for i in 1..path.size {
    nearest = min(nearest, Span { from: path[i - 1], to: path[i] }.distance_to(point))
  }

  nearest
}
