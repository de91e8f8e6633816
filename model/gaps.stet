// Warns of narrow gaps between buildings, and between hedges. The grid all but stops the wind in
// one, so a seat that's in its jet can be measured as calm.

import ./bounds { Bounds }
import ./points { tolerance }
import ./site { Building, Hedge, Layout, Point, Spot }
import ./spans { Span }

// A gap is narrow if it's shorter than this many cells.
const narrow_cells = 5.0

// A spot has a warning if it's at most this many cells from one.
const warning_cells = 10.0

// Two buildings, or two hedges, that anywhere come closer than this are joined, and have no gap
// with each other.
const joined_meters = 1.0

// A spot is at most ten cells from a gap that's narrower than five, so its rating may be too calm.
pub data Warning {
  // Across the narrowest such gap, in meters. It needs a `cell_size` of at most a fifth of this.
  gap_length: F64,
}

// Between hedges, the line runs from path to path, and the length leaves out half of each one's
// width.
pub data Gap { line: Span, length: F64 }

pub fn warning_at(point: Point, gaps: [Gap], cell_size: F64) -> Warning? {
  claim is_warning_at(result, point, gaps, cell_size)

  nearby = gaps.filter(gap => gap.line.reaches(point, warning_cells * cell_size))
  Warning { gap_length: try nearby.map(gap => gap.length).min() }
}

// There's a warning just if one of the gaps is within ten cells, and it gives the shortest of
// those.
pub spec fn is_warning_at(warning: Warning?, point: Point, gaps: [Gap], cell_size: F64) -> Bool {
  if warning is some(given) {
    (any gap in gaps {
      gap.line.reaches(point, 10.0 * cell_size) and identical(gap.length, given.gap_length)
    })
      and every gap in gaps {
        not (gap.line.reaches(point, 10.0 * cell_size) and gap.length < given.gap_length)
      }
  } else {
    every gap in gaps { not gap.line.reaches(point, 10.0 * cell_size) }
  }
}

// A building's outline or a hedge's path.
type Footprint {
  points: List<Point>,
  sides: List<Span>,
  bounds: Bounds,
  // How far a hedge stands out from its path. It's 0 for a building.
  half_width: F64,
  // A hedge has none, even if it's a ring.
  has_inside: Bool,
}

// Returns the narrow gaps that are near enough to one of the spots to give it a warning.
pub fn near(spots: [Spot], layout: Layout, cell_size: F64) -> List<Gap> {
  buildings = layout.buildings.map(building => Footprint.of_building(building))
  hedges = layout.hedges.map(hedge => Footprint.of_hedge(hedge))
  gaps = between(buildings, buildings, spots, cell_size)
    + between(hedges, hedges + buildings, spots, cell_size)
  gaps.filter(gap => spots.any(spot => gap.line.reaches(spot.at, warning_cells * cell_size)))
}

// Returns the narrow gaps from one of `ends` to another that touch none of `obstacles`. It may
// leave out those that are far from every spot.
fn between(ends: [Footprint], obstacles: [Footprint], spots: [Spot], cell_size: F64) -> List<Gap> {
  narrow = narrow_cells * cell_size
  widest = ends.map(end => end.half_width).max() else return []
  longest_line = narrow + 2.0 * widest
  nearby = ends.filter(end => {
    spots.any(spot => end.bounds.may_reach_point(spot.at, warning_cells * cell_size + longest_line))
  })

  var gaps = List<Gap>()
  for one in nearby {
    neighbors = obstacles.filter(other => other.bounds.may_reach(one.bounds, longest_line))
    for other in nearby {
      if not other.bounds.may_reach(one.bounds, longest_line) or other == one or one.joins(other) {
        continue
      }

      for gap in one.gaps_to(other, narrow) {
        // A line can't touch a footprint before its nearest point, however that point was rounded.
        if not neighbors.any(third => third != other and third.touches(gap.line)) { gaps.push(gap) }
      }
    }
  }

  gaps
}

fn Footprint.of_building(building: Building) -> Footprint {
  points = building.outline
  Footprint {
    points,
    sides: spans.around(points),
    bounds: Bounds.around(points),
    half_width: 0.0,
    has_inside: true,
  }
}

fn Footprint.of_hedge(hedge: Hedge) -> Footprint {
  points = hedge.path
  Footprint {
    points,
    sides: spans.along(points),
    bounds: Bounds.around(points),
    half_width: hedge.width / 2.0,
    has_inside: false,
  }
}

// The gaps from each point to its nearest points of the other footprint, if they're shorter than
// `limit`. A point may have several, and only some of them may be clear.
fn Footprint.gaps_to(self, other: Footprint, limit: F64) -> List<Gap> {
  filled = @half_width + other.half_width
  longest_line = limit + filled
  var found = List<Gap>()
  for from in @points {
    if not other.bounds.may_reach_point(from, longest_line) { continue }

    lines = other.sides
      .filter(side => side.bounds().may_reach_point(from, longest_line))
      .map(side => Span { from, to: side.nearest_to(from) })
    if lines.map(line => line.length()).min() is some(least) and least < longest_line - tolerance {
      for line in lines {
        if line.length() <= least + tolerance {
          found.push(Gap { line, length: line.length() - filled })
        }
      }
    }
  }

  found
}

fn Footprint.joins(self, other: Footprint) -> Bool {
  not @gaps_to(other, joined_meters).is_empty()
    or not other.gaps_to(self, joined_meters).is_empty()
    or @sides.any(side => other.is_crossed_by(side))
    or @covers(other.points[0])
    or other.covers(@points[0])
}

// Returns whether a line touches the footprint between its ends. One that passes no point and
// crosses no side is in or on the footprint either all the way or not at all.
fn Footprint.touches(self, line: Span) -> Bool {
  @bounds.may_touch(line.bounds())
    and (@is_crossed_by(line)
      or @points.any(point => line.passes_through(point))
      or @covers(line.middle()))
}

fn Footprint.is_crossed_by(self, line: Span) -> Bool {
  @bounds.may_touch(line.bounds()) and @sides.any(side => side.crosses(line))
}

// Returns whether a point is on a side, or inside a building by the even-odd rule.
fn Footprint.covers(self, point: Point) -> Bool {
  @sides.any(side => side.touches(point))
    or (@has_inside and @sides.count(side => side.is_east_of(point)) % 2 == 1)
}
