import random
import ./maps { at, rectangle, turned }

fn in_order(points: [Point]) -> List<Point> { points.sorted_by(point => (point.x, point.y)) }

fn circle(radius: F64, count: Int) -> List<Point> {
  List.filled_by(count, i => turned(at(radius, 0.0), 360.0 * F64(i) / F64(count), at(0.0, 0.0)))
}

test "a point is a corner if it's more than a micrometer from the wall" {
  (x, count) = each((0.0, 4), (-1e-6, 4), (1e-6, 4), (-1.1e-6, 5), (1.1e-6, 5))
  expect corners_of([at(x, 3.0)] + rectangle(0.0, 0.0, 30.0, 10.0).outline).size == count
}

test "the same goes for the end of a very thin wall" {
  wall = rectangle(0.0, 0.0, 30.0, 0.001).outline
  expect in_order(corners_of(wall[..2] + [at(30.0000009, 0.0005)] + wall[2..])) == in_order(wall)
}

test "a wall of no thickness keeps both its ends" {
  (from, middle, to) = (at(0.0, 0.0), at(3.0, 1.0), at(9.0, 3.0))
  outline: List<Point> = each([from, to, from], [from, middle, to], [middle, from, middle, to])
  expect in_order(corners_of(outline)) == [from, to]
  expect corners_of([to, to, to]) == [to]
}

test "a finely drawn curve has the same corners, however it's redrawn" {
  tower = circle(2.0, 10_000)
  expected = in_order(corners_of(tower))
  expect in_order(corners_of((tower[77..] + tower[..77]).reversed())) == expected
  expect in_order(corners_of(spans.around(tower).flat_map(wall => [wall.from, wall.middle()])))
    == expected
}

// Dropping a stray point can move its wall by a second micrometer.
test "no point of any outline is left more than two micrometers from a wall" (seed: u32) {
  var rng = random.new(seed), outline = List<Point>()
  (radius, roughness) = ([1e-5, 1e-3, 2.0][rng.below(3)], [0.0, 3e-6, 1.0][rng.below(3)])
  for point in circle(radius, rng.between(3, 200)) {
    outline.push(at(point.x + rng.float() * roughness, point.y * [1.0, 1e-4][seed % 2]))
  }

  corners = corners_of(outline)
  walls = spans.around(corners)
  expect corners.all(corner => outline.has(corner))
  expect outline.all(point => walls.any(wall => wall.distance_to(point) <= 2e-6))
}
