import random
import ./grid { Grid }
import ./maps { at, built, kiosk_site, lane, rectangle, seat, turned, turned_layout }
import ./site { Hedge, Layout, Settings, Site }
import ./street { Street }

fn street_of(layout: Layout, places: [Point], cell_size: F64) -> Street {
  spots = places.map(place => seat(place.x, place.y))
  site = Site { ..kiosk_site(), proposed: layout, spots }
  Street.new(site.proposed, spots, Grid.new(site, Settings { cell_size, margin: 0.0 }))
}

// The length that a seat's warning gives, in centimeters.
fn warned(buildings: [Building], place: Point, cell_size: F64 = 2.0) -> Int? {
  warned_among([], place, buildings, cell_size)
}

test "a lane is a narrow gap from 1 m up to five cells" {
  (width, expected): (F64, Int?) =
    each((0.5, none), (0.999, none), (1.0, 100), (9.5, 950), (9.999, 1000), (10.0, none))
  expect warned(lane(width), at(24.0, 0.0)) == expected
}

test "neither the grid's rounding nor a decimal's moves those limits" {
  expect warned(lane(1.0), at(24.0, 0.0), each(0.7, 3.0, 900.0)) == 100
  expect warned([rectangle(0.0, -9.0, 9.0, 0.4), rectangle(0.0, 1.4, 9.0, 9.0)], at(12.0, 0.0))
    == 100
  expect warned(lane(5.5), at(24.0, 0.0), 1.1) is none
}

test "a warning reaches ten cells from the line, whatever stands between" {
  buildings = lane(3.0) + [rectangle(31.0, -10.0, 35.0, 13.0)]
  expect warned(buildings, at(40.0, 1.5)) == 300 and warned(buildings, at(40.001, 1.5)) is none

  // The southern block is almost fifteen cells from this seat.
  expect warned(lane(9.5), at(20.0, 29.5)) == 950
}

test "a warning gives the shortest gap in reach, and not the nearest" {
  buildings = lane(6.0) + [rectangle(0.0, 18.0, 20.0, 30.0)]
  expect warned(buildings, at(21.0, 3.0)) == 200 and warned(buildings, at(21.0, -5.0)) == 600
}

// The same, with the site turned through a whole circle, both near the map's origin and far from
// it.
fn warned_when_turned(buildings: [Building], place: Point) -> Int? {
  (degrees, origin) = (F64(each(0..24)) * 15.0, each(at(0.0, 0.0), at(512_345.67, 5_712_345.89)))
  layout = turned_layout(built(buildings), degrees, origin)
  warned(layout.buildings, turned(place, degrees, origin))
}

test "a terrace has no gaps, however it's turned" {
  expect warned_when_turned(lane(3.0) + [rectangle(0.0, 0.0, 20.0, 3.0)], at(21.0, 1.5)) is none
}

test "a recess in a terrace gives a warning" {
  expect warned(lane(3.0) + [rectangle(0.0, 0.0, 19.99, 3.0)], at(21.0, 1.5)) == 300
}

test "buildings that overlap or come within 1 m anywhere have no gap elsewhere" {
  wedge = Building { outline: [at(0.0, 0.9), at(20.0, 4.0), at(20.0, 9.0)] }
  crossing = rectangle(8.0, -14.0, 12.0, 4.0)
  inner = rectangle(3.0, -7.0, 17.0, -3.0)
  block = rectangle(0.0, -10.0, 20.0, 0.0)
  expect warned([block, each(wedge, crossing, inner, block)], at(22.0, 2.0)) is none
}

test "a corner with two nearest points has a gap to each" {
  corners = [(-30.0, -30.0), (0.0, 0.0), (30.0, -30.0), (0.0, 30.0)]
  chevron = Building { outline: corners.map(((x, y)) => at(x, y)) }
  spike = Building { outline: [at(0.0, -6.0), at(-1.0, -40.0), at(1.0, -40.0)] }
  expect warned_when_turned([chevron, spike], at(each(-22.0, 22.0), -3.0)) == 424
}

test "a hedge makes no gap with a building, and fills none between buildings" {
  between = Hedge { path: [at(-1.0, 1.5), at(21.0, 1.5)], width: each(0.5, 3.0), porosity: 0.05 }
  (count, expected): (Int, F64?) = each((1, none), (2, 3.0))
  site = Site {
    ..maps.lane_site(),
    proposed: Layout { buildings: lane(3.0)[..count], hedges: [between] },
  }

  street = Street.new(site.proposed, site.spots, Grid.new(site, Settings {}))
  expect street.warnings[1]?.gap_length == expected
}

fn hedge(path: [Point], width: F64 = 1.0) -> Hedge { Hedge { path, width, porosity: 0.1 } }

// Two hedges, 1 m wide, whose paths stop so far to each side of the origin.
fn gateway(end: F64) -> List<Hedge> {
  [hedge([at(-20.0, 0.0), at(-end, 0.0)]), hedge([at(end, 0.0), at(20.0, 0.0)])]
}

fn warned_among(
  hedges: [Hedge],
  place: Point,
  buildings: [Building] = [],
  cell_size: F64 = 2.0,
) -> Int? {
  warning = try street_of(Layout { buildings, hedges }, [place], cell_size).warnings[0]
  (warning.gap_length * 100.0).round().to_int()
}

test "a gap between hedges gives a warning for ten cells from its line" {
  (y, expected): (F64, Int?) = each((-3.0, 300), (-20.0, 300), (-21.0, none))
  expect warned_among(gateway(2.0), at(0.0, y)) == expected
  expect warned_among(gateway(2.0), at(0.0, y), cell_size: 0.6) is none
}

test "it's narrow from 1 m up to five cells, between the hedges' edges" {
  (end, expected): (F64, Int?) = each((0.9, none), (1.0, 100), (5.4, 980), (5.5, none))
  expect warned_among(gateway(end), at(0.0, -3.0)) == expected
}

test "a third hedge or a building can fill it" {
  expect warned_among(gateway(2.0) + [hedge([at(-2.0, 0.0), at(2.0, 0.0)])], at(0.0, -3.0)) is none
  expect warned_among(gateway(2.0), at(0.0, -3.0), [rectangle(-0.1, 0.0, 0.1, 1.0)]) is none
}

test "a warning gives the shortest gap of either kind" {
  (width, expected) = each((2.0, 200), (4.0, 300))
  hedges =
    gateway(2.0).map(each_hedge => hedge(each_hedge.path.map(point => at(point.x + 24.0, -15.0))))
  expect warned_among(hedges, at(24.0, -3.0), lane(width)) == expected
}

// The plain version follows the rule word for word, and never rounds. It measures in half meters.
data Exact { x: Int, y: Int }
type Shape = List<Exact>

// A line whose coordinates have been multiplied by `scale`, to make them whole. `filled` is how
// much of its length is inside the hedges at its ends.
data Reach { from: Exact, to: Exact, scale: Int, filled: Int = 0 }

data ExactHedge { path: Shape, half_width: Int }

fn Exact.plus(self, other: Exact) -> Exact { Exact { x: @x + other.x, y: @y + other.y } }
fn Exact.minus(self, other: Exact) -> Exact { @plus(other.times(-1)) }
fn Exact.times(self, factor: Int) -> Exact { Exact { x: @x * factor, y: @y * factor } }
fn Exact.dot(self, other: Exact) -> Int { @x * other.x + @y * other.y }
fn Exact.cross(self, other: Exact) -> Int { @x * other.y - @y * other.x }

fn Reach.squared(self) -> Int { @to.minus(@from).dot(@to.minus(@from)) }
fn Reach.is_under(self, length: Int) -> Bool { @squared() < ((length + @filled) * @scale).pow(2) }

fn Reach.meters(self) -> F64 {
  F64(@squared()).sqrt() / F64(2 * @scale) - F64(@filled) / 2.0
}

fn sides(shape: [Exact], scale: Int = 1) -> List<(Exact, Exact)> {
  List.filled_by(shape.size, i => (shape[i].times(scale), shape[(i + 1) % shape.size].times(scale)))
}

fn to_side(point: Exact, a: Exact, b: Exact) -> Reach {
  side = b.minus(a)
  scale = max(side.dot(side), 1)
  along = point.minus(a).dot(side).clamp(0, scale)
  Reach { from: point.times(scale), to: a.times(scale).plus(side.times(along)), scale }
}

// Solves for how far along the line it meets the side from a to b. Its own ends don't count.
fn meets_between(from: Exact, to: Exact, a: Exact, b: Exact) -> Bool {
  (line, side, start) = (to.minus(from), b.minus(a), a.minus(from))
  whole = line.cross(side)
  if whole != 0 {
    return 0 < start.cross(side) * whole.sign() < whole.abs()
      and 0 <= start.cross(line) * whole.sign() <= whole.abs()
  }

  (first, last) = (start.dot(line), b.minus(from).dot(line))
  start.cross(line) == 0 and max(first, last) > 0 and min(first, last) < line.dot(line)
}

// The ray is too steep to pass through any corner.
fn is_inside(point: Exact, shape: [Exact], scale: Int = 1) -> Bool {
  far = point.plus(Exact { x: 1, y: 1_000_000_000 })
  sides(shape, scale).count(((a, b)) => meets_between(point, far, a, b)) % 2 == 1
}

fn Reach.touches(self, shape: [Exact]) -> Bool {
  sides(shape, @scale).any(((a, b)) => meets_between(@from, @to, a, b))
    or is_inside(@from.plus(@to), shape, 2 * @scale)
}

fn Reach.passes_within(self, length: Int, of: Exact) -> Bool {
  (line, limit) = (@to.minus(@from), (length * @scale).pow(2))
  (first, last) = (of.times(@scale).minus(@from), of.times(@scale).minus(@to))
  aside = i128(first.cross(line))
  min(first.dot(first), last.dot(last)) <= limit
    or (0 < first.dot(line) < @squared() and aside * aside <= i128(limit) * @squared())
}

fn reaches_into(one: [Exact], other: [Exact]) -> Bool {
  sides(one).any(((corner, next)) => {
    is_inside(corner, other) or sides(other).any(((a, b)) => {
      to_side(corner, a, b).is_under(2) or meets_between(corner, next, a, b)
    })
  })
}

fn shortest(lines: [Reach]) -> List<Reach> {
  lines.filter(line => {
    lines.all(rival => line.squared() * rival.scale.pow(2) <= rival.squared() * line.scale.pow(2))
  })
}

fn plain_gaps(shapes: [Shape], five_cells: Int) -> List<Reach> {
  var found = List<Reach>()
  for one in shapes {
    for other in shapes {
      if reaches_into(one, other) or reaches_into(other, one) { continue }
      for corner in one {
        lines = sides(other).map(((a, b)) => to_side(corner, a, b))
        found.append(shortest(lines).filter(line => {
          line.is_under(five_cells) and not shapes.any(shape => line.touches(shape))
        }))
      }
    }
  }

  found
}

// A path isn't closed. A bush is one piece, of no length.
fn ExactHedge.pieces(self, scale: Int = 1) -> List<(Exact, Exact)> {
  sides(@path, scale)[..max(@path.size - 1, 1)]
}

fn ExactHedge.lines_from(self, point: Exact, of: ExactHedge) -> List<Reach> {
  @pieces().map(((a, b)) => Reach { ..to_side(point, a, b), filled: @half_width + of.half_width })
}

fn ExactHedge.runs_into(self, other: ExactHedge) -> Bool {
  @path.any(point => other.lines_from(point, self).any(line => line.is_under(2)))
    or @pieces().any(((from, to)) => other.pieces().any(((a, b)) => meets_between(from, to, a, b)))
}

fn plain_hedge_gaps(hedges: [ExactHedge], shapes: [Shape], five_cells: Int) -> List<Reach> {
  var found = List<Reach>()
  for one in hedges {
    for other in hedges {
      if one.runs_into(other) or other.runs_into(one) { continue }
      for point in one.path { found.append(shortest(other.lines_from(point, one))) }
    }
  }

  found.filter(line => {
    line.is_under(five_cells)
      and not shapes.any(shape => line.touches(shape))
      and not hedges.any(third => {
        third.pieces(line.scale).any(((a, b)) => meets_between(line.from, line.to, a, b))
      })
  })
}

fn any_point(edit rng: random.Rng, side: Int) -> Exact {
  x = rng.below(side)
  Exact { x, y: rng.below(side) }
}

// The shapes keep to a coarse lattice, so that they often touch, line up or tie. Half are boxes,
// and the rest may be hollow, cross themselves, repeat a corner or have no area.
fn any_shapes(edit rng: random.Rng, step: Int) -> List<Shape> {
  var shapes = List<Shape>()
  for _ in 0..rng.between(2, 6) {
    var shape = Shape()
    if rng.chance(0.5) {
      Exact { x, y } = any_point(edit rng, 7)
      shape = [Exact { x: 0, y: 0 }, Exact { x, y: 0 }, Exact { x, y }, Exact { x: 0, y }]
    } else {
      for _ in 0..rng.between(3, 6) { shape.push(any_point(edit rng, 6)) }
    }

    place = any_point(edit rng, 10)
    shapes.push(shape.map(corner => corner.plus(place).times(step)))
  }

  shapes
}

// These keep to the same lattice. Some are bushes, some are rings, and a few are very wide.
fn any_hedges(edit rng: random.Rng, step: Int) -> List<ExactHedge> {
  var hedges = List<ExactHedge>()
  for _ in 0..rng.between(0, 6) {
    var path = Shape()
    place = any_point(edit rng, 14)
    for _ in 0..rng.between(1, 4) { path.push(any_point(edit rng, 6).plus(place).times(step)) }

    if rng.chance(0.2) { path.push(path[0]) }
    hedges.push(ExactHedge { path, half_width: [1, 1, 1, 2, 3, 12][rng.below(6)] })
  }

  hedges
}

test "just the outdoor spots near a narrow gap have warnings, wherever the site is on the map" (
  seed: u32,
) {
  var rng = random.new(seed), points = List<Exact>()
  step = rng.between(1, 4)
  shapes = any_shapes(edit rng, step)
  hedges = any_hedges(edit rng, step)
  five_cells = [2, 5, 7, 10, 20, 30][rng.below(6)]
  for _ in 0..20 {
    margin = Exact { x: five_cells, y: five_cells }.times(2)
    points.push(any_point(edit rng, 40 + 4 * five_cells).minus(margin))
  }

  // Turning the site, or giving it a national grid's coordinates, rounds every one of them.
  expected = plain_gaps(shapes, five_cells) + plain_hedge_gaps(hedges, shapes, five_cells)
  degrees = F64(rng.below(360))
  for (angle, origin) in [(0.0, at(0.0, 0.0)), (degrees, at(512_345.67, 5_712_345.89))] {
    layout = Layout {
      buildings: shapes.map(shape => Building { outline: on_map(shape, angle, origin) }),
      hedges: hedges.map(exact => hedge(on_map(exact.path, angle, origin), F64(exact.half_width))),
    }

    street = street_of(layout, on_map(points, angle, origin), F64(five_cells) / 10.0)
    for i, point in points {
      near = expected.filter(gap => gap.passes_within(2 * five_cells, point))
      if near.map(gap => gap.meters()).min() is some(length) and street.probes[i] is not :indoors {
        expect street.warnings[i] is some(warning) and warning.gap_length.is_near(length, 1e-6)
      } else {
        expect street.warnings[i] is none
      }
    }
  }
}

fn on_map(points: [Exact], degrees: F64, origin: Point) -> List<Point> {
  points.map(point => turned(at(F64(point.x) / 2.0, F64(point.y) / 2.0), degrees, origin))
}
