// Lays one grid over both layouts, so that any difference between them comes from the proposal.

import ./bounds { Bounds }
import ./corners { corners_of }
import ./geometry { Outline, Position, max_side, units_per_cell }
import ./site { Building, Point, Problem, Settings, Site }
import ./walls { Extent }

// The cells at each edge through which the open wind enters. They aren't part of any result.
pub const border = 16

// Even with no margin, the air has this many cells in which to get around the site.
const min_margin = 4.0

// Much further out, an F64 can't place a point to within one of a cell's 1,024 units.
const max_cells_from_origin = 1e12

pub type Grid {
  pub readonly extent: Extent,
  pub readonly cell_size: F64,
  // The site's south-west corner, in whole cells from the map's origin. Keeping to whole cells
  // means that a building covers the same ones whatever else is on the map.
  corner: Point,
  // The cells between that corner and the grid's edge.
  padding: F64,
}
  claim @extent.width >= 2 * border and @extent.height >= 2 * border

// The site and the settings have to have passed their checks.
pub fn Grid.new(site: Site, settings: Settings) -> Grid fails Problem {
  points = points_of(site)
  if points.is_empty() { fail :empty_map }

  Bounds { low, high } = Bounds.around(points)
  cell_size = settings.cell_size
  corner = Point { x: (low.x / cell_size).floor(), y: (low.y / cell_size).floor() }
  columns = (high.x / cell_size).ceil() - corner.x
  rows = (high.y / cell_size).ceil() - corner.y
  padding = max((settings.margin * max(columns, rows)).ceil(), min_margin) + F64(border)

  width = (columns + 2.0 * padding).to_int(2 * border, max_side) else fail :grid_too_large
  height = (rows + 2.0 * padding).to_int(2 * border, max_side) else fail :grid_too_large
  if width * height > settings.max_cells { fail :grid_too_large }
  if max(corner.x.abs(), corner.y.abs()) > max_cells_from_origin { fail :too_far_from_origin }
  Grid { extent: Extent { width, height }, cell_size, corner, padding }
}

fn points_of(site: Site) -> List<Point> {
  var points = site.spots.map(spot => spot.at)
  for layout in [site.existing, site.proposed] {
    for building in layout.buildings { points.extend(corners_of(building.outline)) }
    for hedge in layout.hedges {
      for point in hedge.path {
        for offset in [-hedge.width / 2.0, hedge.width / 2.0] {
          points.push(Point { x: point.x + offset, y: point.y + offset })
        }
      }
    }
  }

  points
}

// Converts a point on the map to cells from the grid's south-west corner.
pub fn Grid.in_cells(self, point: Point) -> Point {
  Point {
    x: (point.x / @cell_size - @corner.x) + @padding,
    y: (point.y / @cell_size - @corner.y) + @padding,
  }
}

// Undoes `in_cells`.
pub fn Grid.on_map(self, cells: Point) -> Point {
  Point {
    x: ((cells.x - @padding) + @corner.x) * @cell_size,
    y: ((cells.y - @padding) + @corner.y) * @cell_size,
  }
}

pub fn Grid.position(self, point: Point) -> Position { rounded(@in_cells(point)) }

pub fn rounded(cells: Point) -> Position { Position { x: to_units(cells.x), y: to_units(cells.y) } }

pub fn Grid.outline(self, building: Building) -> Outline {
  claim result.size == corners_of(building.outline).size
  claim every i, corner in corners_of(building.outline) { result[i] == @position(corner) }

  corners_of(building.outline).map(corner => @position(corner))
}

fn to_units(cells: F64) -> geometry.Coordinate {
  units = (cells * F64(units_per_cell)).round()
  units.to_int(0, max_side * units_per_cell) else panic("the grid covers every point of its site")
}
