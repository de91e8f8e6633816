import ./maps { at, built, kiosk_site, open_ground, rectangle, seat }
import ./site { Hedge, Layout }

test "the grid covers both layouts and the spots, with a margin and a border" {
  var site = kiosk_site()
  site.existing = built([rectangle(-3.0, 0.0, -1.0, 2.0)])

  // The site runs from -3 to 5 and from 0 to 13, which is 5 cells by 7.
  grid = Grid.new(site, Settings {})
  expect grid.extent == Extent { width: 5 + 2 * 37, height: 7 + 2 * 37 }
  expect grid.position(at(-4.0, 1.0)) == Position { x: 37 * 1024, y: 37 * 1024 + 512 }
}

test "a hedge's width is inside the grid" {
  var site = Site { ..kiosk_site(), proposed: open_ground, spots: [] }
  site.existing.hedges.push(Hedge { path: [at(0.0, 0.0)], width: 20.0, porosity: 0.5 })
  expect Grid.new(site, Settings { margin: 0.0 }).extent == Extent { width: 50, height: 50 }
}

// The open wind is fed in at the border, so it would blow inside a building that reached there.
test "the last of dozens of buildings or hedges is clear of the border, in either layout" {
  near = List.filled(36, at(1.0, 1.0))
  far = at(each(-90.0, 90.0), each(-70.0, 70.0))
  var layout = Layout {
    buildings: List.filled(36, Building { outline: near }),
    hedges: List.filled(36, Hedge { path: near, width: 1.0, porosity: 0.5 }),
  }

  if each(false, true) {
    layout.buildings[35].outline.push(far)
  } else {
    layout.hedges[35].path.push(far)
  }

  var site = Site { ..kiosk_site(), existing: layout }
  if each(false, true) { swap(edit site.existing, edit site.proposed) }

  grid = Grid.new(site, Settings { margin: 0.0 })
  Position { x, y } = grid.position(far)
  expect 20 * 1024 <= x <= (grid.extent.width - 20) * 1024
  expect 20 * 1024 <= y <= (grid.extent.height - 20) * 1024
}

test "a national grid's large coordinates lose nothing" {
  site = Site { ..kiosk_site(), proposed: open_ground, spots: [seat(530_000.5, 5_710_001.0)] }
  expect Grid.new(site, Settings {}).position(site.spots[0].at)
    == Position { x: 20 * 1024 + 256, y: 20 * 1024 + 512 }
}

test "a map with nothing on it is refused" {
  site = Site { ..kiosk_site(), proposed: open_ground, spots: [] }
  expect Grid.new(site, Settings {}) fails :empty_map
}

test "a grid that's too large is refused" {
  expect Grid.new(kiosk_site(), Settings { max_cells: 77 * 81 }) succeeds
  expect Grid.new(kiosk_site(), Settings { max_cells: 77 * 81 - 1 }) fails :grid_too_large

  settings = each(
    Settings { cell_size: 1e-320 },
    Settings { margin: 1e308 },
    Settings { cell_size: 1e-4, max_cells: Int.max_value() },
  )

  expect Grid.new(kiosk_site(), settings) fails :grid_too_large
}

test "the defaults accept a square site of 562 m, and no more" {
  site = Site { ..kiosk_site(), proposed: built([rectangle(0.0, 0.0, 562.0, 562.0)]) }
  expect Grid.new(site, Settings {}).extent == Extent { width: 1999, height: 1999 }
  expect Grid.new(Site { ..site, spots: [seat(562.1, 0.0)] }, Settings {}) fails :grid_too_large
}

test "any site that gets a grid is clear of its border" (points: List<(F64, F64)>, cell_size: F64) {
  site = Site { ..kiosk_site(), proposed: open_ground, spots: points.map(((x, y)) => seat(x, y)) }
  settings = Settings { cell_size }
  grid = {
    site.check()
    settings.check()
    Grid.new(site, settings)
  } catch _ {
    return
  }

  for spot in site.spots {
    Position { x, y } = grid.position(spot.at)
    expect 20 * 1024 <= x <= (grid.extent.width - 20) * 1024
    expect 20 * 1024 <= y <= (grid.extent.height - 20) * 1024
  }
}
