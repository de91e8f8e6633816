import random
import ./shapes
import ./site { Building, Hedge, Point, Settings, Site }
import ./streets { built, kiosk_site, rectangle, seat, turned }

fn probe_for(spot: Spot, buildings: [Building]) -> (Probe, Grid) {
  site = Site { ..kiosk_site(), proposed: built(buildings), spots: [spot] }
  grid = Grid.new(site, Settings {})
  (Street.new(site.proposed, site.spots, grid).probes[0], grid)
}

// Returns the centers of the cells where a seat is measured, in meters. Cells are 2 m across.
fn measured_at(spot: Spot, buildings: [Building]) -> List<(Int, Int)>? {
  (probe, grid) = probe_for(spot, buildings)
  origin = grid.position(streets.at(0.0, 0.0))
  centers = (try probe.cells()).map(cell => cell.center())
  centers.map(center => ((center.x - origin.x) / 512, (center.y - origin.y) / 512))
}

test "a seat in the open is measured in its own cell" {
  expect measured_at(seat(8.2, 3.9), [rectangle(0.0, 0.0, 4.0, 8.0)]) == [(9, 3)]
}

test "a seat within two cells of a wall is measured in its own cell and the eight around it" {
  expect measured_at(seat(7.9, 3.9), [rectangle(0.0, 0.0, 4.0, 8.0)])
    == [(5, 1), (7, 1), (9, 1), (5, 3), (7, 3), (9, 3), (5, 5), (7, 5), (9, 5)]
}

test "a seat under a building isn't measured" {
  spot = each(seat(1.0, 1.0), seat(4.0, 3.0))
  expect probe_for(spot, [rectangle(0.0, 0.0, 4.0, 8.0)]).0 is :indoors
}

test "a seat against a wall is measured on its own side" {
  wall = each(rectangle(0.0, 0.0, 5.2, 8.0), rectangle(5.15, 0.0, 5.2, 8.0))
  expect measured_at(seat(5.3, 3.0), [wall]) == [(7, 1), (7, 3), (7, 5)]
}

test "a seat in a gap that the grid can't see isn't measured, and isn't indoors" {
  alley = [rectangle(0.0, 0.0, 3.5, 12.0), rectangle(4.5, 0.0, 8.0, 12.0)]
  expect probe_for(seat(4.0, 6.0), alley).0 is :too_narrow
}

test "a seat against a wall, or in a square corner, is measured however that's turned" (
  degrees: u8,
  east: u8,
  north: u8,
) {
  place = streets.at(F64(east) / 128.0, F64(north) / 128.0)
  walls = [rectangle(-30.0, -9.0, 30.0, -0.1), rectangle(-9.0, -30.0, -0.1, 30.0)]
  buildings = walls[..each(1, 2)].map(wall => Building {
    outline: wall.outline.map(corner => turned(corner, F64(degrees) * 1.5, place)),
  })

  expect measured_at(seat(place.x, place.y), buildings) is not none
}

test "a layout is the same whatever order it's listed and drawn in" (sketches: shapes.Sketches) {
  paths = sketches
    .map(sketch => sketch.map(((x, y)) => streets.at(F64(x) * 0.3, F64(y) * 0.3)))
    .filter(path => not path.is_empty())
  layout = Layout {
    buildings: paths.map(outline => Building { outline }),
    hedges: paths.map(path => Hedge { path, width: 3.0, porosity: 0.3 }),
  }

  backward = Layout {
    buildings: paths.reversed().map(outline => Building { outline: outline.reversed() }),
    hedges: layout.hedges.reversed().map(hedge => Hedge { ..hedge, path: hedge.path.reversed() }),
  }

  grid = Grid.new(Site { ..kiosk_site(), existing: layout }, Settings { margin: 0.0 })
  expect Street.new(backward, [], grid) == Street.new(layout, [], grid)
}

test "the nearest cell that the seat can see is one of them, whichever way that is" {
  // A post stands on the center of the seat's own cell, at (3, 3).
  post = rectangle(2.9, 2.9, 3.1, 3.1)
  (x, y, nearest) =
    each((3.5, 3.2, (5, 3)), (3.2, 3.5, (3, 5)), (2.5, 2.8, (1, 3)), (2.8, 2.5, (3, 1)))
  expect measured_at(seat(x, y), [post]) is some(cells)
    and cells.has(nearest)
    and not cells.has((3, 3))
}

test "a post that touches no link only hides a cell, so the seat is measured in the next nearest" {
  expect measured_at(seat(3.8, 3.4), [rectangle(3.39, 3.19, 3.41, 3.21)]) == [(5, 3)]
}

// The ground from (0, 0) to (12, 12), inside four separate walls or a single outline.
fn yard(thickness: F64, is_one_outline: Bool) -> List<Building> {
  (low, high) = (-thickness, 12.0 + thickness)
  if is_one_outline {
    rings = [rectangle(low, low, high, high), rectangle(0.0, 0.0, 12.0, 12.0)]
    return [Building { outline: rings.flat_map(ring => ring.outline + [ring.outline[0]]) }]
  }

  [
    rectangle(low, low, high, 0.0),
    rectangle(low, low, 0.0, high),
    rectangle(12.0, low, high, high),
    rectangle(low, 12.0, high, high),
  ]
}

fn moved(layout: Layout, degrees: F64, offset: Point) -> Layout {
  Layout {
    buildings: layout.buildings.map(building => Building {
      outline: building.outline.map(corner => turned(corner, degrees, offset)),
    }),
    hedges: layout.hedges.map(hedge => Hedge {
      ..hedge,
      path: hedge.path.map(point => turned(point, degrees, offset)),
    }),
  }
}

// All that decides the wind in the street: the closed links and the drag of each cell that air can
// reach from the grid's edge, and where its seats are measured.
fn outside(layout: Layout, spots: [Spot]) -> (List<(Int, u8, F32)>, List<Probe>) {
  grid = Grid.new(Site { ..kiosk_site(), proposed: layout, spots }, Settings { margin: 0.0 })
  Street { walls, drag, probes, .. } = Street.new(layout, spots, grid)
  var found = List<(Int, u8, F32)>(), is_seen = List.filled(drag.size, false)
  var waiting: List<Cell> = [Cell { x: 1, y: 1 }]
  while waiting.pop() is some(cell) {
    i = grid.extent.index(cell)
    if is_seen[i] or not grid.extent.surrounds(cell) { continue }
    is_seen[i] = true
    found.push((i, walls.closed[i], drag[i]))
    for way in Direction.all {
      if (walls.closed[i] & way.bit()) == 0 {
        waiting.push(Cell { x: cell.x + way.dx, y: cell.y + way.dy })
      }
    }
  }

  (found, probes)
}

// Points in the yard that keep so far from its walls. Many are no further than that.
fn in_yard(edit rng: random.Rng, count: Int, clearance: F64) -> List<Point> {
  var points = List<Point>()
  for _ in 0..count {
    x = (rng.float() * 18.0 - 3.0).clamp(clearance, 12.0 - clearance)
    points.push(streets.at(x, (rng.float() * 18.0 - 3.0).clamp(clearance, 12.0 - clearance)))
  }

  points
}

test "nothing that's wholly inside a sealed yard changes the street outside it" (seed: u32) {
  var rng = random.new(seed)
  thickness = [0.0, 0.01, 0.3, 1.0][rng.below(4)]
  empty = built(yard(thickness, rng.chance(0.5)))
  var full = copy empty
  full.buildings.push(Building { outline: in_yard(edit rng, 3, 0.01) })
  for points in 1..=3 {
    // A hedge may stand right against a wall.
    width = [0.1, 1.0, 2.0, 5.0][rng.below(4)]
    clearance = width / 2.0 + [0.0, 0.0001, 0.1][rng.below(3)]
    full.hedges.push(Hedge { path: in_yard(edit rng, points, clearance), width, porosity: 0.3 })
  }

  degrees = if rng.chance(0.3) { 0.0 } else { rng.float() * 360.0 }
  offset = in_yard(edit rng, 1, 0.0)[0]
  spots = [(-1.1, 3.0), (6.0, 13.5), (14.0, 14.0), (-4.0, -4.0), (16.0, -4.0), (-4.0, 16.0)].map(
    ((x, y)) => {
      Spot { at: turned(streets.at(x, y), degrees, offset), comfort_limit: 4.0 }
    }
  )

  expect outside(moved(full, degrees, offset), spots)
    == outside(moved(empty, degrees, offset), spots)
}
