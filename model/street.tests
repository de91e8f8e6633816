import random
import ./maps { built, kiosk_site, rectangle, seat, turned, turned_layout }
import ./shapes
import ./site { Building, Hedge, Point, Settings, Site }

fn probe_for(spot: Spot, buildings: [Building]) -> (Probe, Grid) {
  site = Site { ..kiosk_site(), proposed: built(buildings), spots: [spot] }
  grid = Grid.new(site, Settings {})
  (Street.new(site.proposed, site.spots, grid).probes[0], grid)
}

// Returns the centers of the cells where a seat is measured, in meters. Cells are 2 m across.
fn measured_at(spot: Spot, buildings: [Building]) -> List<(Int, Int)>? {
  (probe, grid) = probe_for(spot, buildings)
  origin = grid.position(maps.at(0.0, 0.0))
  centers = (try probe.cells()).map(cell => cell.center())
  centers.map(center => ((center.x - origin.x) / 512, (center.y - origin.y) / 512))
}

test "a seat in the open is measured in its own cell" {
  expect measured_at(seat(8.2, 3.9), [rectangle(0.0, 0.0, 4.0, 8.0)]) == [(9, 3)]
}

test "a seat within two cells of a wall is measured in its own cell and the eight around it" {
  expect measured_at(seat(7.9, 3.9), [rectangle(0.0, 0.0, 4.0, 8.0)])
    == [(5, 1), (7, 1), (9, 1), (5, 3), (7, 3), (9, 3), (5, 5), (7, 5), (9, 5)]
}

test "a seat under a building isn't measured" {
  spot = each(seat(1.0, 1.0), seat(4.0, 3.0))
  expect probe_for(spot, [rectangle(0.0, 0.0, 4.0, 8.0)]).0 is :indoors
}

test "a seat against a wall is measured on its own side" {
  wall = each(rectangle(0.0, 0.0, 5.2, 8.0), rectangle(5.15, 0.0, 5.2, 8.0))
  expect measured_at(seat(5.3, 3.0), [wall]) == [(7, 1), (7, 3), (7, 5)]
}

test "a seat in a gap that the grid can't see isn't measured, and isn't indoors" {
  alley = [rectangle(0.0, 0.0, 3.5, 12.0), rectangle(4.5, 0.0, 8.0, 12.0)]
  expect probe_for(seat(4.0, 6.0), alley).0 is :too_narrow
}

test "a seat against a wall, or in a square corner, is measured however that's turned" (
  degrees: u8,
  east: u8,
  north: u8,
) {
  place = maps.at(F64(east) / 128.0, F64(north) / 128.0)
  walls = [rectangle(-30.0, -9.0, 30.0, -0.1), rectangle(-9.0, -30.0, -0.1, 30.0)]
  layout = turned_layout(built(walls[..each(1, 2)]), F64(degrees) * 1.5, place)
  expect measured_at(seat(place.x, place.y), layout.buildings) is not none
}

test "a layout is the same whatever order it's listed and drawn in" (sketches: shapes.Sketches) {
  paths = sketches
    .map(sketch => sketch.map(((x, y)) => maps.at(F64(x) * 0.3, F64(y) * 0.3)))
    .filter(path => not path.is_empty())
  layout = Layout {
    buildings: paths.map(outline => Building { outline }),
    hedges: paths.map(path => Hedge { path, width: 3.0, porosity: 0.3 }),
  }

  backward = Layout {
    buildings: paths.reversed().map(outline => Building { outline: outline.reversed() }),
    hedges: layout.hedges.reversed().map(hedge => Hedge { ..hedge, path: hedge.path.reversed() }),
  }

  grid = Grid.new(Site { ..kiosk_site(), existing: layout }, Settings { margin: 0.0 })
  expect Street.new(backward, [], grid) == Street.new(layout, [], grid)
}

test "a seat whose own cell is hidden is measured in the nearest other, whichever way that is" {
  (x, y, nearest) =
    each((3.8, 3.4, (5, 3)), (3.4, 3.8, (3, 5)), (2.2, 2.6, (1, 3)), (2.6, 2.2, (3, 1)))

  // The post is halfway to the center of the seat's own cell, at (3, 3). It mustn't touch a link,
  // or the seat would be near a wall, and be measured in every cell that it can see.
  (east, north) = ((x + 3.0) / 2.0, (y + 3.0) / 2.0)
  post = rectangle(east - 0.01, north - 0.01, east + 0.01, north + 0.01)
  expect measured_at(seat(x, y), [post]) == [nearest]
}

test "a seat with a post on the center of its own cell is measured in the eight around it" {
  spot = each(seat(3.5, 3.2), seat(3.2, 3.5), seat(2.5, 2.8), seat(2.8, 2.5))
  expect measured_at(spot, [rectangle(2.9, 2.9, 3.1, 3.1)])
    == [(1, 1), (3, 1), (5, 1), (1, 3), (5, 3), (1, 5), (3, 5), (5, 5)]
}

// The ground from (0, 0) to (12, 12), inside four separate walls or a single outline.
fn yard(thickness: F64, is_one_outline: Bool) -> List<Building> {
  (low, high) = (-thickness, 12.0 + thickness)
  if is_one_outline {
    rings = [rectangle(low, low, high, high), rectangle(0.0, 0.0, 12.0, 12.0)]
    return [Building { outline: rings.flat_map(ring => ring.outline + [ring.outline[0]]) }]
  }

  [
    rectangle(low, low, high, 0.0),
    rectangle(low, low, 0.0, high),
    rectangle(12.0, low, high, high),
    rectangle(low, 12.0, high, high),
  ]
}

// All that decides the wind in the street: the closed links and the drag of each cell that air can
// reach from the grid's edge, and where its seats are measured.
fn outside(layout: Layout, spots: [Spot]) -> (List<(Int, u8, F32)>, List<Probe>) {
  grid = Grid.new(Site { ..kiosk_site(), proposed: layout, spots }, Settings { margin: 0.0 })
  Street { walls, drag, probes, .. } = Street.new(layout, spots, grid)
  var found = List<(Int, u8, F32)>(), is_seen = List.filled(drag.size, false)
  var waiting: List<Cell> = [Cell { x: 1, y: 1 }]
  while waiting.pop() is some(cell) {
    i = grid.extent.index(cell)
    if is_seen[i] or not grid.extent.surrounds(cell) { continue }
    is_seen[i] = true
    found.push((i, walls.closed[i], drag[i]))
    for way in Direction.all {
      if (walls.closed[i] & way.bit()) == 0 {
        waiting.push(Cell { x: cell.x + way.dx, y: cell.y + way.dy })
      }
    }
  }

  (found, probes)
}

// Points in the yard that keep so far from its walls. Many are no further than that.
fn in_yard(edit rng: random.Rng, count: Int, clearance: F64) -> List<Point> {
  var points = List<Point>()
  for _ in 0..count {
    x = (rng.float() * 18.0 - 3.0).clamp(clearance, 12.0 - clearance)
    points.push(maps.at(x, (rng.float() * 18.0 - 3.0).clamp(clearance, 12.0 - clearance)))
  }

  points
}

test "nothing that's wholly inside a sealed yard changes the street outside it" (seed: u32) {
  var rng = random.new(seed)
  thickness = [0.0, 0.01, 0.3, 1.0][rng.below(4)]
  empty = built(yard(thickness, rng.chance(0.5)))
  var full = copy empty
  full.buildings.push(Building { outline: in_yard(edit rng, 3, 0.01) })
  for points in 1..=3 {
    // A hedge may stand right against a wall.
    width = [0.1, 1.0, 2.0, 5.0][rng.below(4)]
    clearance = width / 2.0 + [0.0, 0.0001, 0.1][rng.below(3)]
    full.hedges.push(Hedge { path: in_yard(edit rng, points, clearance), width, porosity: 0.3 })
  }

  degrees = if rng.chance(0.3) { 0.0 } else { rng.float() * 360.0 }
  offset = in_yard(edit rng, 1, 0.0)[0]
  spots = [(-1.1, 3.0), (6.0, 13.5), (14.0, 14.0), (-4.0, -4.0), (16.0, -4.0), (-4.0, 16.0)].map(
    ((x, y)) => {
      Spot { at: turned(maps.at(x, y), degrees, offset), comfort_limit: 4.0 }
    }
  )

  expect outside(turned_layout(full, degrees, offset), spots)
    == outside(turned_layout(empty, degrees, offset), spots)
}

// A layout's grid and street, without the warnings, which are measured from every listed point.
fn as_blown(layout: Layout, spots: [Spot]) -> (Grid, Street) {
  grid = Grid.new(Site { ..kiosk_site(), proposed: layout, spots }, Settings { margin: 0.0 })
  (grid, Street { ..Street.new(layout, spots, grid), warnings: [] })
}

// A point that's a share of the way along a wall, and so many meters to its left.
fn beside(from: Point, to: Point, share: F64, left: F64) -> Point {
  (east, north) = (to.x - from.x, to.y - from.y)
  aside = if from == to { 0.0 } else { left / east.hypot(north) }
  maps.at(from.x + east * share - north * aside, from.y + north * share + east * aside)
}

// Adds points along each wall, repeats some corners, and starts from anywhere, in either direction.
fn redrawn(outline: [Point], edit rng: random.Rng) -> Building {
  var points = List<Point>()
  for i, corner in outline {
    points.push(corner)
    if rng.chance(0.2) { points.push(corner) }
    count = rng.below(6)
    for k in 0..count {
      share = (F64(k) + 0.05 + 0.9 * rng.float()) / F64(count)
      left = [0.0, 0.0, 0.9e-6, -0.9e-6][rng.below(4)]
      points.push(beside(corner, outline[(i + 1) % outline.size], share, left))
    }
  }

  if rng.chance(0.5) { points.reverse() }
  start = rng.below(points.size)
  Building { outline: points[start..] + points[..start] }
}

// The corners keep to whole meters, so that walls often pass through the cells' centers and lie
// along the grid's bounds, where the least rounding would show.
test "extra points along the walls change neither the grid nor the street" (seed: u32) {
  var rng = random.new(seed), corners = List<Point>()
  for _ in 0..rng.between(3, 8) {
    x = F64(rng.below(16))
    corners.push(maps.at(x, F64(rng.below(16))))
  }

  hedge = Hedge { path: [corners[0], maps.at(7.3, 8.1)], width: 0.5, porosity: 0.3 }
  buildings = if rng.chance(0.7) { [Building { outline: corners }] } else { yard(0.3, true) }
  degrees = if rng.chance(0.7) { 0.0 } else { rng.float() * 360.0 }
  origin = if rng.chance(0.5) { maps.at(0.0, 0.0) } else { maps.at(512_346.0, 5_712_346.0) }
  plain = turned_layout(Layout { buildings, hedges: [hedge] }, degrees, origin)
  spots = in_yard(edit rng, 3, 2.0)
    .map(place => Spot { at: turned(place, degrees, origin), comfort_limit: 4.0 })

  noded = Layout { ..plain, buildings: [redrawn(plain.buildings[0].outline, edit rng)] }
  expect as_blown(noded, spots) == as_blown(plain, spots)
}

// Each corner of this tower is within a micrometer of the line between its neighbors.
test "a round tower of 10,000 corners is still solid" {
  corners =
    List.filled_by(10_000, i => turned(maps.at(2.0, 0.0), F64(i) * 0.036, maps.at(0.0, 0.0)))
  (_, street) = as_blown(built([Building { outline: corners }]), [
    seat(0.0, 0.0),
    seat(1.9, 0.0),
    seat(0.0, -1.9),
  ])
  expect street.probes == [:indoors, :indoors, :indoors]
  expect street.walls.closed.count(links => links == walls.all_closed) == 4
}
