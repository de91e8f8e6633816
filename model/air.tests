import random
import ./geometry { Outline }
import ./shapes { Sketches, block, outline_of, paper_yard, small }

const breeze = Velocity { east: 0.06, north: -0.03 }

fn air_around(outlines: [Outline], extent: Extent = small) -> Air {
  Air.new(Walls.new(extent, outlines), List.filled(extent.cell_count(), F32(0)), 3, 0.002)
}

fn Air.amount(self, x: Int, y: Int, plane: Int) -> edit F32 {
  @amounts[(y * 9 + plane) * @walls.extent.width + x]
}

// The plain version: the textbook's formulas, on whole amounts of air in F64.
const ways: [(Int, Int); 9] = [
  (1, 0),
  (0, 1),
  (1, 1),
  (-1, 1),
  (-1, 0),
  (0, -1),
  (-1, -1),
  (1, -1),
  (0, 0),
]

fn way(i: Int) -> (F64, F64) { (F64(ways[i].0), F64(ways[i].1)) }

fn weight(i: Int) -> F64 {
  [4.0 / 9.0, 1.0 / 9.0, 1.0 / 36.0][ways[i].0.abs() + ways[i].1.abs()]
}

fn equilibrium(i: Int, density: F64, u: F64, v: F64) -> F64 {
  along = way(i).0 * u + way(i).1 * v
  weight(i) * (density + 3.0 * along + 4.5 * along * along - 1.5 * (u * u + v * v))
    + higher_terms(i, u * u * v, u * v * v, u * u * v * v)
}

// The Hermite terms of the third and fourth orders.
fn higher_terms(i: Int, xxy: F64, xyy: F64, xxyy: F64) -> F64 {
  (cx, cy) = way(i)
  (hx, hy) = (cx * cx - 1.0 / 3.0, cy * cy - 1.0 / 3.0)
  weight(i) * (13.5 * (hx * cy * xxy + cx * hy * xyy) + 20.25 * hx * hy * xxyy)
}

fn plain_step(air: Air, x: Int, y: Int) -> List<F64> {
  Extent { width, height } = air.walls.extent
  arrived = List.filled_by(9, i => {
    back = (i + 4) % 8
    is_closed = i < 8 and ((air.walls.closed[y * width + x] >> back) & 1) == 1
    moved = if is_closed {
      air.amount(x, y, back)
    } else {
      air.amount(x - ways[i].0, y - ways[i].1, i)
    }

    weight(i) + F64(moved)
  })

  var density = 0.0, u = 0.0, v = 0.0, xx = 0.0, yy = 0.0, xy = 0.0
  for i, amount in arrived {
    (density, u, v) = (density + amount, u + amount * way(i).0, v + amount * way(i).1)
  }

  for i, amount in arrived {
    (cx, cy) = way(i)
    extra = amount - equilibrium(i, density, u, v)
    (xx, yy, xy) = (xx + extra * cx * cx, yy + extra * cy * cy, xy + extra * cx * cy)
  }

  (xx, yy) = (xx - (xx + yy) / 2.0, yy - (xx + yy) / 2.0)
  stress = (2.0 * (xx * xx + yy * yy + 2.0 * xy * xy)).sqrt()
  time = (0.506 + (0.506 * 0.506 + 18.0 * 0.17 * 0.17 * stress).sqrt()) / 2.0
  slowing = 1.0 + F64(air.drag[y * width + x]) * u.hypot(v)
  fade = [1.0, 1.0, 0.125].get(min(min(x, width - 1 - x), min(y, height - 1 - y))) else 0.0
  density = (1.0 - fade) * density + fade
  u = (1.0 - fade) * u / slowing + fade * F64(breeze.east)
  v = (1.0 - fade) * v / slowing + fade * F64(breeze.north)
  (xxy, xyy) = (v * xx + 2.0 * u * xy, u * yy + 2.0 * v * xy)
  xxyy = v * v * xx + u * u * yy + 4.0 * u * v * xy
  List.filled_by(9, i => {
    (cx, cy) = way(i)
    extra = 4.5 * weight(i) * (cx * cx * xx + cy * cy * yy + 2.0 * cx * cy * xy)
      + higher_terms(i, xxy, xyy, xxyy)
    (1.0 - fade) * (1.0 - 1.0 / time) * extra + equilibrium(i, density, u, v)
  })
}

fn check_one_step(outlines: [Outline], extent: Extent, seed: u32) {
  var air = air_around(outlines, extent), rng = random.new(seed)
  for edit amount in air.amounts { amount = F32(0.04 * (rng.float() - 0.5)) }
  for edit drag in air.drag { drag = F32(rng.below(3)) }

  before = copy air
  expect air.step(breeze)
  for y in 1..extent.height - 1 {
    for x in 1..extent.width - 1 {
      for i, amount in plain_step(before, x, y) {
        expect (weight(i) + F64(air.amount(x, y, i))).is_near(amount, 1e-7)
      }
    }
  }
}

test "a step agrees with the plain version" (sketches: Sketches, seed: u32) {
  check_one_step(sketches.map(sketch => outline_of(sketch)), small, seed)
}

test "it agrees however a row divides into blocks, and on a grid that's taller than it's wide" {
  extent = Extent { width: each(18, 19, 33, 34, 35, 83), height: each(18, 41) }
  check_one_step(paper_yard() + [block(5, 5, extent.width - 3, 7)], extent, 1)
}

test "over open ground, the air settles to the open wind" {
  var air = air_around([])
  for _ in 0..400 { expect air.step(breeze) }

  Velocity { east, north } = air.velocity(Cell { x: 10, y: 9 })
  expect east.is_near(breeze.east, 0.001) and north.is_near(breeze.north, 0.001)
}

// In thousandths of a cell a step. A funnel's air can be many times as fast as the open wind.
type AirSpeed = Int where 0 <= it <= 333
type Degrees = Int where 0 <= it < 360

// The sum of the squares of how far each cell's velocity is from the wind's.
fn Air.ripple(self, wind: Velocity) -> F64 {
  var total = 0.0
  for y in 1..@walls.extent.height - 1 {
    for x in 1..@walls.extent.width - 1 {
      Velocity { east, north } = @velocity(Cell { x, y })
      total += F64(east - wind.east).powi(2) + F64(north - wind.north).powi(2)
    }
  }

  total
}

// One that grew would be counted as gusts, without ever reaching the limits.
test "ripples die away in any steady wind" (speed: AirSpeed, toward: Degrees, seed: u32) {
  angle = F64(toward).to_radians()
  (u, v) = (F64(speed) / 1000.0 * angle.cos(), F64(speed) / 1000.0 * angle.sin())
  wind = Velocity { east: F32(u), north: F32(v) }

  // These are the viscosities of the lowest, the default and the highest lattice speed.
  (extent, viscosity) = (Extent { width: 34, height: 34 }, each(0.0002, 0.0008, 0.006))
  var air = Air.new(Walls.new(extent, []), List.filled(34 * 34, F32(0)), 3, viscosity)
  var rng = random.new(seed)
  for i, edit amount in air.amounts {
    plane = i / 34 % 9
    amount = F32(equilibrium(plane, 1.0, u, v) - weight(plane) + 1e-4 * (rng.float() - 0.5))
  }

  first = air.ripple(wind)
  for _ in 0..6 {
    for _ in 0..25 { expect air.step(wind) }

    expect air.ripple(wind) < first
  }
}

test "no air ever moves inside a building" (sketches: Sketches) {
  outlines = sketches.map(sketch => outline_of(sketch))
  var air = air_around(outlines)
  for _ in 0..20 { expect air.step(breeze) }

  for y in 0..small.height {
    for x in 0..small.width {
      if outlines.any(outline => geometry.encloses(outline, Cell { x, y }.center())) {
        for plane in 0..9 { expect air.amount(x, y, plane) == 0.0 }
      }
    }
  }
}

test "no wind gets into a yard through walls with no thickness" {
  var air = air_around(paper_yard())
  for _ in 0..100 { expect air.step(breeze) }

  expect air.velocity(Cell { x: 9, y: 9 }).speed() == 0.0
  expect air.velocity(Cell { x: 4, y: 4 }).speed() > 0.01
}

test "air that's stirred in a sealed yard all stays there" {
  var air = air_around(paper_yard())
  air.amount(9, 9, 0) = 0.1
  for _ in 0..100 { expect air.step(Velocity { east: 0.0, north: 0.0 }) }

  expect air.amounts.sum(amount => F64(amount)).is_near(0.1, 1e-6)
  expect air.velocity(Cell { x: 4, y: 4 }).speed() == 0.0
}

test "one bad cell anywhere makes a step unstable" {
  // These are too fast, too dense, too thin and not numbers. Plane 0 moves east, and 8 stays put.
  (plane, amount) =
    each((0, F32(0.41)), (8, F32(0.51)), (8, F32(-0.51)), (8, F32.nan()), (0, F32.infinity()))
  var air = air_around([])
  air.amount(each(1, 16, 17, 19) - ways[plane].0, each(1, 16), plane) = amount
  expect not air.step(breeze)
}

// The claims share the code's formulas for speed and density, so these are checked here.
test "the limits are the same for air that's moving in any direction" {
  (plane, is_over) = (each(0..9), each(false, true))
  (dx, dy) = ways[plane]
  limit = if plane == 8 { 0.5 } else { 0.4 / F64(dx).hypot(F64(dy)) }
  amount = each(-1.0, 1.0) * limit * if is_over { 1.001 } else { 0.999 }
  var air = air_around([])
  air.amount(9 - dx, 9 - dy, plane) = F32(amount)
  expect air.step(breeze) == not is_over
}
