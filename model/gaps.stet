// Warns of narrow gaps between buildings. The grid all but stops the wind in one, so a seat that's
// in its jet can be measured as calm.

import ./grid
import ./site { Building, Point, Spot }
import ./spans { Span, tolerance }

// A gap is narrow if it's shorter than this many cells.
const narrow_cells = 5.0

// A spot has a warning if it's at most this many cells from one.
const warning_cells = 10.0

// Buildings that anywhere come closer than this are joined, and have no gap with each other.
const joined_meters = 1.0

// A spot is at most ten cells from a gap that's narrower than five, so its rating may be too calm.
pub data Warning {
  // Across the narrowest such gap, in meters. It needs a `cell_size` of at most a fifth of this.
  gap_length: F64,
}

pub fn warning_at(point: Point, gaps: [Span], cell_size: F64) -> Warning? {
  claim is_warning_at(result, point, gaps, cell_size)

  nearby = gaps.filter(gap => gap.reaches(point, warning_cells * cell_size))
  Warning { gap_length: try nearby.map(gap => gap.length()).min() }
}

// There's a warning just if one of the gaps is within ten cells, and it gives the shortest of
// those.
pub spec fn is_warning_at(warning: Warning?, point: Point, gaps: [Span], cell_size: F64) -> Bool {
  if warning is some(given) {
    (any gap in gaps {
      gap.reaches(point, 10.0 * cell_size) and identical(gap.length(), given.gap_length)
    })
      and every gap in gaps {
        not (gap.reaches(point, 10.0 * cell_size) and gap.length() < given.gap_length)
      }
  } else {
    every gap in gaps { not gap.reaches(point, 10.0 * cell_size) }
  }
}

// `box` runs from the south-west corner of the box around the building to the north-east one.
type Footprint { walls: List<Span>, box: Span }

// Returns the narrow gaps that are near enough to one of the spots to give it a warning.
pub fn near(spots: [Spot], buildings: [Building], cell_size: F64) -> List<Span> {
  // No other building can be at an end of such a gap, or in its way.
  footprints = buildings.map(building => Footprint.new(building)).filter(footprint => {
    spots.any(
      spot => footprint.box.may_reach(Span.at(spot.at), (warning_cells + narrow_cells) * cell_size)
    )
  })

  narrow = narrow_cells * cell_size
  var gaps = List<Span>()
  for one in footprints {
    neighbors = footprints.filter(other => other.box.may_reach(one.box, narrow))
    for other in neighbors {
      if other == one or one.joins(other) { continue }
      for line in one.lines_to(other, narrow) {
        // A line can't touch a building before its nearest point, however that point was rounded.
        if not neighbors.any(third => third != other and third.touches(line)) { gaps.push(line) }
      }
    }
  }

  gaps.filter(gap => spots.any(spot => gap.reaches(spot.at, warning_cells * cell_size)))
}

fn Footprint.new(building: Building) -> Footprint {
  corners = building.outline
  (from, to) = grid.bounds(corners) else panic("a checked building has corners")
  walls = List.filled_by(corners.size, i => Span {
    from: corners[i],
    to: corners[(i + 1) % corners.size],
  })

  Footprint { walls, box: Span { from, to } }
}

// The lines from each corner to its nearest points of the other building, if they're shorter than
// `limit`. A corner may have several, and only some of them may be clear.
fn Footprint.lines_to(self, other: Footprint, limit: F64) -> List<Span> {
  var found = List<Span>()
  for Span { from, .. } in @walls {
    if not other.box.may_reach(Span.at(from), limit) { continue }

    lines = other.walls
      .filter(wall => wall.may_reach(Span.at(from), limit))
      .map(wall => Span { from, to: wall.nearest_to(from) })
    if lines.map(line => line.length()).min() is some(least) and least < limit - tolerance {
      found.append(lines.filter(line => line.length() <= least + tolerance))
    }
  }

  found
}

fn Footprint.joins(self, other: Footprint) -> Bool {
  not @lines_to(other, joined_meters).is_empty()
    or not other.lines_to(self, joined_meters).is_empty()
    or @walls.any(wall => other.is_crossed_by(wall))
    or @covers(other.walls[0].from)
    or other.covers(@walls[0].from)
}

// Returns whether a line touches the building between its ends. One that passes no corner and
// crosses no wall is in or on the building either all the way or not at all.
fn Footprint.touches(self, line: Span) -> Bool {
  @box.may_reach(line, 0.0)
    and (@is_crossed_by(line)
      or @walls.any(wall => line.passes_through(wall.from))
      or @covers(line.middle()))
}

fn Footprint.is_crossed_by(self, line: Span) -> Bool {
  @box.may_reach(line, 0.0) and @walls.any(wall => wall.crosses(line))
}

// Returns whether a point is on the outline, or inside it by the even-odd rule.
fn Footprint.covers(self, point: Point) -> Bool {
  @walls.any(wall => wall.reaches(point, 0.0))
    or @walls.count(wall => wall.is_east_of(point)) % 2 == 1
}
