// A hedge lets air through, and slows it as a screen would. Its drag is spread over the cells
// around it, but not through a wall that it doesn't overlap.
//
// A Hedge and an outline are in meters, a Screen is in cells, and a Barrier's walls are rounded
// positions.

import ./bounds { Bounds }
import ./corners { corners_of }
import ./geometry { Segment }
import ./grid { Grid, rounded }
import ./site { Hedge, Layout, Point }
import ./spans { Span }
import ./walls { Extent }

// Drag is added up in whole numbers. A sum of floats would depend on the order of the hedges, and
// wakes are so chaotic that its last bit could rank a spot that the proposal hasn't touched.
const units_per_drag = F64(1 << 32)

// A hedge's drag reaches at most one cell past its edge (see Screen.new), so a building that's
// further off can't be in its way. The second cell is to spare, since rounding moves the walls.
const barrier_search_cells = 2.0

// Returns the drag in each cell. Where hedges overlap, their drags add up.
pub fn drag_of(layout: Layout, on: Grid) -> List<F32> {
  outlines = layout.buildings.map(building => corners_of(building.outline))
  boxes = outlines.map(outline => Bounds.around(outline))
  var drag = List.filled(on.extent.cell_count(), 0)
  for hedge in layout.hedges {
    box = Bounds.around(hedge.path)
    search_meters = hedge.width / 2.0 + barrier_search_cells * on.cell_size
    var barriers = List<Barrier>()
    for i, outline in outlines {
      if boxes[i].may_reach(box, search_meters) { barriers.push(Barrier.new(outline, hedge, on)) }
    }

    Screen.new(hedge, on).add_drag(barriers, on.extent, edit drag)
  }

  drag.map(units => F32(F64(units) / units_per_drag))
}

// A building, as it stands in one hedge's way. The walls are rounded to the grid, as those that
// close its links are.
type Barrier { untouched_walls: List<Segment>, is_overlapped: Bool }

// Overlaps are found in meters, since rounding could push a wall into a hedge that rests on it.
fn Barrier.new(outline: [Point], hedge: Hedge, on: Grid) -> Barrier {
  (box, half_width) = (Bounds.around(outline), hedge.width / 2.0)
  pieces = spans.along(hedge.path).filter(piece => piece.bounds().may_reach(box, half_width))
  untouched_walls = spans.around(outline)
    .filter(wall => not pieces.any(piece => piece.is_closer_than(half_width, wall)))
    .map(wall => Segment { from: on.position(wall.from), to: on.position(wall.to) })
  Barrier { untouched_walls, is_overlapped: untouched_walls.size < outline.size }
}

// A hedge that overlaps a wall acts on both sides, even if it stops short of the far face. So it
// may pass one face that it doesn't touch, but never go in by one and out by another.
fn Barrier.stops(self, line: Segment) -> Bool {
  @untouched_walls.count(wall => wall.meets(line)) > Int(@is_overlapped)
}

// A hedge as the air meets it. Every point and length is in cells.
type Screen {
  pieces: List<Span>,
  bounds: Bounds,
  // How far from the pieces there's any drag.
  reach: F64,
  // The drag of a cell that it wholly covers.
  full_drag: F64,
}

fn Screen.new(hedge: Hedge, on: Grid) -> Screen {
  var path = hedge.path.map(point => on.in_cells(point))
  path.dedup()

  // A hedge that's thinner than a cell is spread over one, and its edges are blended over another.
  // That gives the same resistance wherever it falls among the cells.
  width_cells = max(hedge.width / on.cell_size, 1.0)
  Screen {
    pieces: spans.along(path),
    bounds: Bounds.around(path),
    reach: (width_cells + 1.0) / 2.0,
    full_drag: pressure_loss(hedge.porosity) / (2.0 * width_cells),
  }
}

fn Screen.add_drag(self, barriers: [Barrier], extent: Extent, edit drag: [Int]) {
  Bounds { low, high } = @bounds
  for y in line_at(low.y - @reach)..=line_at(high.y + @reach) {
    for x in line_at(low.x - @reach)..=line_at(high.x + @reach) {
      center = Point { x: F64(x) + 0.5, y: F64(y) + 0.5 }
      distance = distance_in_sight(center, @pieces, @reach, barriers) else continue
      cover = (@reach - distance).clamp(0.0, 1.0)
      units = (cover * @full_drag * units_per_drag).round()
      drag[y * extent.width + x] += units.to_int() else panic("a checked hedge's drag is small")
    }
  }
}

// The pressure that's lost across a screen, as a multiple of the dynamic pressure of the air that
// passes through it.
fn pressure_loss(porosity: F64) -> F64 { (1.0 - porosity) / (porosity * porosity) }

fn line_at(cells: F64) -> geometry.Line {
  cells.floor().to_int(0, geometry.max_side - 1) else panic("the grid covers its hedges")
}

// A path may pass a point several times, with a wall in between for only some of them. This returns
// the distance to the nearest pass that's within reach and has none. It works in cells, and
// rounds each line of sight to compare it with the barriers.
fn distance_in_sight(point: Point, pieces: [Span], reach: F64, barriers: [Barrier]) -> F64? {
  var distances = List<F64>()
  for i, piece in pieces {
    if not piece.reaches(point, reach) { continue }

    // Where the path goes on to come nearer, an extra point along it mustn't see around a corner.
    (nearest, distance) = (piece.nearest_to(point), piece.distance_to(point))
    adjoining = pieces[max(i - 1, 0)..min(i + 2, pieces.size)]
    if adjoining.any(next => next.touches(nearest) and next.distance_to(point) < distance) {
      continue
    }

    line = Segment { from: rounded(nearest), to: rounded(point) }
    if not barriers.any(barrier => barrier.stops(line)) { distances.push(distance) }
  }

  distances.min()
}
