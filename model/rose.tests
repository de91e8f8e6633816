import ./maps { westerly }

fn directions_of(degrees: [F64]) -> List<List<Size>> {
  Rose.new(degrees.map(from_degrees => Wind { ..westerly, from_degrees })).directions
}

test "winds from one direction are grouped wherever they're listed, in the order first listed" {
  expect directions_of([270.0, 10.0, 270.0, 90.0, 10.0]) == [[0, 2], [1, 4], [3]]
}

test "north is one direction, however it's written" {
  expect directions_of([360.0, 0.0, -0.0]) == [[0, 1, 2]]
}

test "directions that differ at all aren't grouped" {
  expect directions_of([270.0, 270.0000000000001, 0.0, 1e-300]) == [[0], [1], [2], [3]]
}

fn turns_of(from_degrees: F64, sector: F64, rounds: Size) -> List<F64> {
  List.filled_by(rounds, round => turned(from_degrees, sector, round, rounds))
}

test "the rounds turn a wind clockwise across its sector, and past north either way" {
  expect turns_of(270.0, 10.0, 5) == [266.0, 268.0, 270.0, 272.0, 274.0]
  expect turns_of(0.0, 30.0, 3) == [350.0, 0.0, 10.0]
  expect turns_of(350.0, 30.0, 3) == [340.0, 350.0, 0.0]
  expect turns_of(355.0, 90.0, 2) == [332.5, 17.5]
}

test "a single round isn't turned at all" (fraction: u32, width: u8) {
  from_degrees = F64(fraction) * 360.0 / 4_294_967_296.1
  expect turns_of(from_degrees, 1.0 + F64(width) / 2.9, 1) == [from_degrees]
}
