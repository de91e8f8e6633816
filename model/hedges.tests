import ./maps { at, kiosk_site, open_ground, rectangle, seat }
import ./site { Building, Settings, Site }

// A grid with room for any of these tests' hedges.
fn park() -> Grid {
  site = Site {
    ..kiosk_site(),
    proposed: open_ground,
    spots: [seat(-20.0, -20.0), seat(20.0, 20.0)],
  }

  Grid.new(site, Settings { margin: 0.0 })
}

// The pressure that an eastward wind loses along the row of cells at y = 1 m.
fn loss_across(hedges: [Hedge]) -> F64 {
  row = line_at(park().in_cells(at(0.0, 1.0)).y)
  2.0 * drag_among(hedges).chunk(row, park().extent.width).sum(drag => F64(drag))
}

fn drag_among(hedges: [Hedge], buildings: [Building] = []) -> List<F32> {
  drag_of(Layout { buildings, hedges }, park())
}

fn north_to_south(x: F64, width: F64, porosity: F64) -> Hedge {
  Hedge { path: [at(x, -10.0), at(x, 10.0)], width, porosity }
}

test "a hedge's resistance depends on its porosity, and not on its width or where it falls" {
  (x, width) = (each(0.0, 0.3, 1.0), each(0.1, 2.0, 3.0, 7.0))
  expect loss_across([north_to_south(x, width, 0.5)]).is_near(2.0, 1e-5)
  expect loss_across([north_to_south(x, width, 0.2)]).is_near(20.0, 1e-5)
  expect loss_across([north_to_south(x, width, 1.0)]) == 0.0
}

test "two hedges resist twice as much as one" {
  hedge = north_to_south(0.0, 1.0, 0.5)
  expect loss_across([hedge, hedge]).is_near(4.0, 1e-5)
}

test "each of dozens of hedges resists" {
  hedges = List.filled_by(36, i => north_to_south(F64(i) - 18.0, 1.0, 0.5))
  expect loss_across(hedges).is_near(72.0, 1e-4)
}

test "extra points along a hedge don't thicken it" {
  plain = north_to_south(0.3, 1.0, 0.5)
  jointed = Hedge { ..plain, path: [at(0.3, -10.0), at(0.3, 1.0), at(0.3, 1.0), at(0.3, 10.0)] }
  expect loss_across([jointed]).is_near(2.0, 1e-5)
}

test "a single point is a round bush" {
  bush = Hedge { path: [at(1.0, 1.0)], width: 4.0, porosity: 0.5 }
  expect loss_across([bush]).is_near(2.0, 1e-5)
  expect drag_among([bush]).count(drag => drag > 0.0) == 9
}

// Wakes are chaotic, so a difference in the last bit would rank a spot that nothing has touched.
test "the order of the hedges makes no difference, even in the last bit" {
  hedges = [
    Hedge { path: [at(0.3, 0.2), at(-15.0, 1.0)], width: 1.5, porosity: 0.3 },
    Hedge { path: [at(0.3, 0.2), at(1.0, 15.0)], width: 2.5, porosity: 0.45 },
    Hedge { path: [at(0.3, 0.2), at(18.0, 3.0)], width: 3.0, porosity: 0.6 },
  ]

  expect drag_among(hedges.reversed()) == drag_among(hedges)
}

type Decimeters = Int where -150 <= it <= 150

test "nor does the end that a hedge is drawn from" (ends: [(Decimeters, Decimeters); 3]) {
  [point, from, to] = ends.map(((x, y)) => at(15.0 + F64(x) / 10.0, 15.0 + F64(y) / 10.0))
    else panic("there are three")
  expect distance_in_sight(point, [Span { from, to }], 50.0, [])
    == distance_in_sight(point, [Span { from: to, to: from }], 50.0, [])
}

// It has the cells at x = 1 m on one side, and those at x = 3 m on the other.
fn thin_wall() -> Building { rectangle(1.2, -15.0, 1.5, 15.0) }

// The drag in the cell whose center is at a place.
fn drag_at(x: F64, y: F64, hedge: Hedge, buildings: [Building]) -> F32 {
  cell = park().in_cells(at(x, y))
  drag_among([hedge], buildings)[line_at(cell.y) * park().extent.width + line_at(cell.x)]
}

test "a hedge that's clear of a wall, or only rests against it, acts just on its own side" {
  hedge = north_to_south(each(2.0, 2.1), 1.0, 0.5)
  expect drag_at(1.0, 1.0, hedge, []) > 0.0 and drag_at(1.0, 1.0, hedge, [thin_wall()]) == 0.0
  expect drag_at(3.0, 1.0, hedge, [thin_wall()]) == drag_at(3.0, 1.0, hedge, [])
}

test "a hedge that overlaps or crosses a wall acts on both sides" {
  path: List<Point> = each(
    [at(1.99, -10.0), at(1.99, 10.0)],
    [at(1.4, -10.0), at(1.4, 10.0)],
    [at(1.9, 0.0), at(10.0, 0.0)],
    [at(-10.0, 0.0), at(10.0, 3.0)],
    [at(0.8, 0.5)],
  )

  hedge = Hedge { path, width: 1.0, porosity: 0.5 }
  expect drag_among([hedge], [thin_wall()]) == drag_among([hedge])
}

test "a hedge that overlaps one of a building's walls isn't felt through another" {
  corners = [(1.2, -15.0), (1.5, -15.0), (1.5, 10.0), (15.0, 10.0), (15.0, 10.3), (1.2, 10.3)]
  corner = Building { outline: corners.map(((x, y)) => at(x, y)) }
  hedge = Hedge { path: [at(2.1, -10.0), at(2.1, 14.0)], width: 1.0, porosity: 0.5 }
  expect drag_at(1.0, 1.0, hedge, [corner]) == 0.0 and drag_at(3.0, 11.0, hedge, [corner]) > 0.0
}

test "a hedge that's built over isn't felt outside the building" {
  expect drag_at(1.0, 1.0, north_to_south(2.1, 1.0, 0.5), [rectangle(1.2, -15.0, 9.0, 15.0)]) == 0.0
}

test "a hedge that runs along both sides of a wall acts on each from that side" {
  path = [at(-0.5, -10.0), at(-0.5, 17.0), at(2.1, 17.0), at(2.1, -10.0)]
  expect drag_at(1.0, 1.0, Hedge { path, width: 1.0, porosity: 0.5 }, [thin_wall()])
    == drag_at(1.0, 1.0, north_to_south(-0.5, 1.0, 0.5), [])
}

test "an extra point along a hedge doesn't carry it around the end of a wall" {
  wall = rectangle(1.2, -15.0, 1.5, 1.1)
  plain = north_to_south(2.1, 1.0, 0.5)
  jointed = Hedge { ..plain, path: [at(2.1, -10.0), at(2.1, 2.0), at(2.1, 2.0), at(2.1, 10.0)] }
  expect drag_among([jointed], [wall]) == drag_among([plain], [wall])
}
