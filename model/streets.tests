// Small maps that several modules' tests share.

import ./site { Building, Layout, Point, Site, Spot, Wind }

pub const open_ground = Layout { buildings: [], hedges: [] }
pub const westerly = Wind { from_degrees: 270.0, speed: 5.0, hours: 1000 }

pub fn at(x: F64, y: F64) -> Point { Point { x, y } }
pub fn seat(x: F64, y: F64) -> Spot { Spot { at: at(x, y), comfort_limit: 4.0 } }

pub fn rectangle(west: F64, south: F64, east: F64, north: F64) -> Building {
  Building { outline: [at(west, south), at(east, south), at(east, north), at(west, north)] }
}

pub fn built(buildings: [Building]) -> Layout { Layout { buildings, hedges: [] } }

// A kiosk is proposed on open ground. There's a seat beside it, one behind it and one under it.
pub fn kiosk_site() -> Site {
  Site {
    existing: open_ground,
    proposed: built([rectangle(0.0, 0.0, 4.0, 8.0)]),
    spots: [seat(3.0, 13.0), seat(5.0, 5.0), seat(1.0, 1.0)],
    winds: [westerly],
  }
}
