// Small maps that several modules' tests share.

import ./site { Building, Hedge, Layout, Point, Site, Spot, Wind }

pub const open_ground = Layout { buildings: [], hedges: [] }
pub const westerly = Wind { from_degrees: 270.0, speed: 5.0, hours: 1000 }

pub fn at(x: F64, y: F64) -> Point { Point { x, y } }
pub fn seat(x: F64, y: F64) -> Spot { Spot { at: at(x, y), comfort_limit: 4.0 } }

pub fn rectangle(west: F64, south: F64, east: F64, north: F64) -> Building {
  Building { outline: [at(west, south), at(east, south), at(east, north), at(west, north)] }
}

// Turns a point counterclockwise about the origin, and then moves it by `offset`.
pub fn turned(point: Point, degrees: F64, offset: Point) -> Point {
  (sin, cos) = (degrees.to_radians().sin(), degrees.to_radians().cos())
  at(point.x * cos - point.y * sin + offset.x, point.x * sin + point.y * cos + offset.y)
}

pub fn turned_layout(layout: Layout, degrees: F64, offset: Point) -> Layout {
  Layout {
    buildings: layout.buildings.map(building => Building {
      outline: building.outline.map(corner => turned(corner, degrees, offset)),
    }),
    hedges: layout.hedges.map(hedge => Hedge {
      ..hedge,
      path: hedge.path.map(point => turned(point, degrees, offset)),
    }),
  }
}

// Two blocks are proposed, and the wind blows straight down the passage between them. Before it's
// turned, that runs 30 m from west to east. The first seat is beside a block, and the second is in
// the middle of the passage.
pub fn passage_site(width: F64, degrees: F64, middle: Point) -> Site {
  blocks = [rectangle(-15.0, width / 2.0, 15.0, 12.0), rectangle(-15.0, -12.0, 15.0, -width / 2.0)]
  beside = turned(at(0.0, 13.0), degrees, middle)
  Site {
    existing: open_ground,
    proposed: turned_layout(built(blocks), degrees, middle),
    spots: [seat(beside.x, beside.y), seat(middle.x, middle.y)],
    winds: [Wind { ..westerly, from_degrees: 270.0 - degrees }],
  }
}

// Two blocks, 20 m long, on either side of a lane that runs east from the origin.
pub fn lane(width: F64) -> List<Building> {
  [rectangle(0.0, -10.0, 20.0, 0.0), rectangle(0.0, width, 20.0, width + 10.0)]
}

// A lane of 3 m is proposed, and there are seats 1, 19 and 21 m beyond its end.
pub fn lane_site() -> Site {
  Site {
    existing: open_ground,
    proposed: built(lane(3.0)),
    spots: [21.0, 39.0, 41.0].map(x => Spot { at: at(x, 1.5), comfort_limit: 5.5 }),
    winds: [westerly],
  }
}

// The same, with a fourth seat in the lane and a fifth under a block.
pub fn crowded_lane_site() -> Site {
  var site = lane_site()
  for y in [1.5, -5.0] {
    site.spots.push(Spot { at: at(10.0, y), comfort_limit: 5.5 })
  }

  site
}

pub fn built(buildings: [Building]) -> Layout { Layout { buildings, hedges: [] } }

// A kiosk is proposed on open ground. There's a seat beside it, one behind it and one under it.
pub fn kiosk_site() -> Site {
  Site {
    existing: open_ground,
    proposed: built([rectangle(0.0, 0.0, 4.0, 8.0)]),
    spots: [seat(3.0, 13.0), seat(5.0, 5.0), seat(1.0, 1.0)],
    winds: [westerly],
  }
}
