import ./maps { at, kiosk_site, westerly }

const not_finite = [F64.nan(), F64.infinity(), -F64.infinity()]

test "a sound site and the default settings are accepted" {
  expect kiosk_site().check() succeeds
  expect Settings {}.check() succeeds
}

test "a setting that's out of range is named" {
  bad = each(-1.0, F64.nan(), F64.infinity())
  expect Settings { cell_size: bad }.check() fails :bad_setting(:cell_size)
  expect Settings { cell_size: 0.0 }.check() fails :bad_setting(:cell_size)
  expect Settings { margin: bad }.check() fails :bad_setting(:margin)
  expect Settings { lattice_speed: bad }.check() fails :bad_setting(:lattice_speed)
  expect Settings { warmup_crossings: each(bad, 0.9) }.check() fails :bad_setting(:warmup_crossings)
  expect Settings { sampling_crossings: bad }.check() fails :bad_setting(:sampling_crossings)
  expect Settings { samples: each(0, 1_000_001) }.check() fails :bad_setting(:samples)
  expect Settings { max_cells: 0 }.check() fails :bad_setting(:max_cells)
}

test "the rounds are from 1 to 100, with at most a million samples in all" {
  for rounds in [Int.min_value(), 0, 101, Int.max_value()] {
    expect Settings { rounds }.check() fails :bad_setting(:rounds)
  }

  expect Settings { rounds: 3, samples: 400_000 }.check() fails :bad_setting(:rounds)
  expect Settings { rounds: 100, samples: 10_001 }.check() fails :bad_setting(:rounds)
  expect Settings { rounds: 100, samples: 10_000 }.check() succeeds
  expect Settings { samples: 1_000_000 }.check() succeeds
}

test "the sector is from 1 to 90 degrees, even with one round" {
  rounds = each(1, 5)
  for sector in [0.9, 90.1, F64.nan(), F64.infinity()] {
    expect Settings { rounds, sector }.check() fails :bad_setting(:sector)
  }

  for sector in [1.0, 90.0] { expect Settings { rounds, sector }.check() succeeds }
}

test "the allowance is from 0 to 8,784 hours, even with too few rounds for a verdict" {
  rounds = each(1, 5)
  for allowance in [Int.min_value(), -1, 8785, Int.max_value()] {
    expect Settings { rounds, allowance }.check() fails :bad_setting(:allowance)
  }

  for allowance in [0, 8784] { expect Settings { rounds, allowance }.check() succeeds }
  expect Settings { rounds }.allowance == 0
}

test "a bad building is named, with its layout" {
  var site = kiosk_site(), outline: List<Point> = [at(0.0, 0.0), at(1.0, 1.0)]
  if each(false, true) { outline.push(at(0.0, each(not_finite))) }
  site.proposed.buildings.push(Building { outline })
  expect site.check() fails :bad_building(Feature { stage: :proposed, index: 1 })
}

test "a bad hedge is named, with its layout" {
  sound = Hedge { path: [at(0.0, 0.0)], width: 1.0, porosity: 0.05 }
  bad = each(
    Hedge { ..sound, path: [] },
    Hedge { ..sound, path: [at(F64.nan(), 0.0)] },
    Hedge { ..sound, width: 0.0 },
    Hedge { ..sound, width: F64.infinity() },
    Hedge { ..sound, porosity: 0.04 },
    Hedge { ..sound, porosity: 1.01 },
  )

  var site = kiosk_site()
  site.existing.hedges = [sound, bad]
  expect site.check() fails :bad_hedge(Feature { stage: :existing, index: 1 })
}

test "a bad spot is named" {
  var site = kiosk_site()
  site.spots[2].comfort_limit = each(-0.1, 100.1, F64.nan())
  expect site.check() fails :bad_spot(2)
  site.spots[1].at.x = each(not_finite)
  expect site.check() fails :bad_spot(1)
}

test "a bad wind is named" {
  bad = each(
    Wind { ..westerly, from_degrees: 361.0 },
    Wind { ..westerly, from_degrees: F64.nan() },
    Wind { ..westerly, speed: 0.0 },
    Wind { ..westerly, speed: 101.0 },
    Wind { ..westerly, hours: -1 },
    Wind { ..westerly, hours: Int.max_value() },
  )

  expect Site { ..kiosk_site(), winds: [westerly, bad] }.check() fails :bad_wind(1)
}

test "there has to be a wind, and the winds have to fit in a year" {
  var site = Site { ..kiosk_site(), winds: [] }
  expect site.check() fails :no_winds
  site.winds = [westerly, Wind { ..westerly, hours: 7784 }]
  expect site.check() succeeds
  site.winds[0].hours += 1
  expect site.check() fails :too_many_hours
}
