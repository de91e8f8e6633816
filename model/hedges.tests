import ./site { Settings, Site }
import ./streets { at, kiosk_site, open_ground, seat }

// A grid with room for any of these tests' hedges.
fn park() -> Grid {
  site = Site {
    ..kiosk_site(),
    proposed: open_ground,
    spots: [seat(-20.0, -20.0), seat(20.0, 20.0)],
  }

  Grid.new(site, Settings { margin: 0.0 })
}

// The pressure that an eastward wind loses along the row of cells at y = 1 m.
fn loss_across(hedges: [Hedge]) -> F64 {
  row = line_at(park().in_cells(at(0.0, 1.0)).y)
  2.0 * drag_of(hedges, park()).chunk(row, park().extent.width).sum(drag => F64(drag))
}

fn north_to_south(x: F64, width: F64, porosity: F64) -> Hedge {
  Hedge { path: [at(x, -10.0), at(x, 10.0)], width, porosity }
}

test "a hedge's resistance depends on its porosity, and not on its width or where it falls" {
  (x, width) = (each(0.0, 0.3, 1.0), each(0.1, 2.0, 3.0, 7.0))
  expect loss_across([north_to_south(x, width, 0.5)]).is_near(2.0, 1e-5)
  expect loss_across([north_to_south(x, width, 0.2)]).is_near(20.0, 1e-5)
  expect loss_across([north_to_south(x, width, 1.0)]) == 0.0
}

test "two hedges resist twice as much as one" {
  hedge = north_to_south(0.0, 1.0, 0.5)
  expect loss_across([hedge, hedge]).is_near(4.0, 1e-5)
}

test "each of dozens of hedges resists" {
  hedges = List.filled_by(36, i => north_to_south(F64(i) - 18.0, 1.0, 0.5))
  expect loss_across(hedges).is_near(72.0, 1e-4)
}

test "extra points along a hedge don't thicken it" {
  plain = north_to_south(0.3, 1.0, 0.5)
  jointed = Hedge { ..plain, path: [at(0.3, -10.0), at(0.3, 1.0), at(0.3, 1.0), at(0.3, 10.0)] }
  expect loss_across([jointed]).is_near(2.0, 1e-5)
}

test "a single point is a round bush" {
  bush = Hedge { path: [at(1.0, 1.0)], width: 4.0, porosity: 0.5 }
  expect loss_across([bush]).is_near(2.0, 1e-5)
  expect drag_of([bush], park()).count(drag => drag > 0.0) == 9
}

// Wakes are chaotic, so a difference in the last bit would rank a spot that nothing has touched.
test "the order of the hedges makes no difference, even in the last bit" {
  hedges = [
    Hedge { path: [at(0.3, 0.2), at(-15.0, 1.0)], width: 1.5, porosity: 0.3 },
    Hedge { path: [at(0.3, 0.2), at(1.0, 15.0)], width: 2.5, porosity: 0.45 },
    Hedge { path: [at(0.3, 0.2), at(18.0, 3.0)], width: 3.0, porosity: 0.6 },
  ]

  expect drag_of(hedges.reversed(), park()) == drag_of(hedges, park())
}

type Decimeters = Int where -150 <= it <= 150

test "nor does the end that a hedge is drawn from" (ends: [(Decimeters, Decimeters); 3]) {
  [point, from, to] =
    ends.map(((x, y)) => at(F64(x) / 10.0, F64(y) / 10.0)) else panic("there are three")
  expect distance_to_path(point, [from, to]) == distance_to_path(point, [to, from])
}
