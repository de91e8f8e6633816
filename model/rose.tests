import ./streets { westerly }

fn directions_of(degrees: [F64]) -> List<List<Size>> {
  Rose.new(degrees.map(from_degrees => Wind { ..westerly, from_degrees })).directions
}

test "winds from one direction are grouped wherever they're listed, in the order first listed" {
  expect directions_of([270.0, 10.0, 270.0, 90.0, 10.0]) == [[0, 2], [1, 4], [3]]
}

test "north is one direction, however it's written" {
  expect directions_of([360.0, 0.0, -0.0]) == [[0, 1, 2]]
}

test "directions that differ at all aren't grouped" {
  expect directions_of([270.0, 270.0000000000001, 0.0, 1e-300]) == [[0], [1], [2], [3]]
}
