import ./model/comfort { Tally }
import ./model/flow
import ./model/maps { at, built, kiosk_site, open_ground, passage_site, rectangle, seat, westerly }
import ./model/reports { year_of }
import ./model/site { Hedge, Layout, Point, Spot, Wind }

// The smallest study that the settings allow. test/hosts.sh runs realistic ones.
const quick = Settings {
  margin: 0.0,
  lattice_speed: 0.125,
  warmup_crossings: 1.0,
  sampling_crossings: 0.0,
  samples: 8,
}

// For sites with passages, where the air speeds up more.
const steadier = Settings { ..quick, lattice_speed: 0.08 }

fn two_winds() -> Site {
  Site { ..kiosk_site(), winds: [westerly, Wind { from_degrees: 0.0, speed: 1.0, hours: 50 }] }
}

fn finished(site: Site, settings: Settings) -> Study {
  var study = Study.new(site, settings)
  expect study.advance(Int.max_value()) == :finished
  study
}

test "a study runs each wind in turn, and only then gives its report" {
  var site = two_winds()
  site.spots[0].comfort_limit = 5.5
  var study = Study.new(site, quick)
  steps = study.schedule().total_steps()
  expect study.advance(-1) == :running and study.progress() == 0.0
  expect study.advance(steps) == :running and study.progress() == 0.5
  expect study.advance(steps - 1) == :running
  expect study.report() fails :unfinished

  expect study.advance(1) == :finished and study.progress() == 1.0
  expect study.advance(Int.max_value()) == :finished

  // The westerly speeds up beside the kiosk, and the northerly is too gentle to matter.
  Report { spots, ranking, samples } = study.report()
  expect samples == 8 and ranking == [0] and spots[0].worst_wind == 0
  expect year_of(spots[0].existing).gusty_hours == 0.0
    and year_of(spots[0].proposed).gusty_hours == 1000.0
  expect spots[2].proposed is :indoors
}

test "a wind's fields lie on the map, and agree with its comfort counts" {
  var study = Study.new(kiosk_site(), quick)
  expect study.fields(0) fails :unfinished
  expect study.advance(Int.max_value()) == :finished
  for wind in [-1, 1] { expect study.fields(wind) fails :no_such_wind }

  Fields { existing, proposed } = study.fields(0)
  expect proposed.origin == at(-8.0, -8.0) and (proposed.columns, proposed.rows) == (11, 15)
  expect existing.cells.all(cell => cell.east.is_near(5.0, 0.2) and cell.north.abs() < 0.2)
  for i, cell in proposed.cells {
    expect cell.is_solid == (4 <= i % 11 < 6 and 4 <= i / 11 < 8)
    expect cell.is_solid == (cell.peak_speed == 0.0)
  }

  // The first seat is at (3, 13).
  peak = year_of(study.report().spots[0].proposed).peak_speed
  expect F64(proposed.cells[10 * 11 + 5].peak_speed).is_near(peak, 0.001)
}

test "an unstable study says so, stays so, and gives no rating" {
  var study = Study.new(two_winds(), Settings { ..quick, lattice_speed: 0.3 })
  :unstable(instability) = study.advance(Int.max_value()) else panic("it stayed stable")
  expect instability.wind == 0 and instability.stage == :proposed
  expect study.advance(1000) == :unstable(instability) and 0.0 < study.progress() < 0.5
  expect study.report() fails NoResult.unstable(instability)
  expect study.fields(0) fails NoResult.unstable(instability)
}

test "a steady wind over open ground has no gusts, even at a high lattice speed" {
  spots = [at(0.0, 0.0), at(40.0, 40.0)].map(place => Spot { at: place, comfort_limit: 5.05 })
  site = Site { ..kiosk_site(), proposed: open_ground, spots }
  study = finished(site, Settings { margin: 0.3, lattice_speed: 0.2, sampling_crossings: 1.0 })
  expect study.report().spots.map(spot => year_of(spot.existing).gusty_hours) == [0.0, 0.0]
}

test "a seat in a passage that's too narrow to carry the wind is unrated, and not called calm" {
  site = passage_site(each(1.5, 3.0), each(10.0, 30.0), at(0.3, 0.2))
  expect finished(site, steadier).report().spots[1].proposed is :too_narrow
}

test "a seat that's too cramped to measure doesn't cost the others their ratings" {
  plain = finished(maps.lane_site(), steadier).report()
  crowded = finished(maps.crowded_lane_site(), steadier).report()
  expect crowded.spots[..3] == plain.spots and crowded.ranking == plain.ranking
  expect crowded.spots[3].proposed is :too_narrow and crowded.spots[4].proposed is :indoors
  for spot in crowded.spots[3..] {
    expect year_of(spot.existing).gusty_hours == 0.0
    expect spot.change is none and spot.worst_wind is none
  }
}

test "a site whose spots are all unrated still gives its report and fields" {
  var site = Site { ..maps.lane_site(), spots: [seat(10.0, 1.5)] }
  site.existing = built([rectangle(0.0, 0.0, 20.0, 3.0)])
  study = finished(site, steadier)
  Report { spots, ranking, .. } = study.report()
  expect spots[0].existing is :indoors and spots[0].proposed is :too_narrow and ranking == []
  expect study.fields(0).proposed.cells.any(cell => cell.peak_speed > 5.0)
}

test "a seat just beyond a narrow passage has a warning" {
  spots = finished(maps.lane_site(), steadier).report().spots
  expect spots.map(spot => spot.proposed_warning?.gap_length) == [3.0, 3.0, none]
  expect spots.all(spot => spot.existing_warning is none)
}

type Decimeters = Int where 1 <= it <= 120
type Degrees = Int where 0 <= it <= 270

// The walls slow a passage of a few cells to a crawl, where real air would be at its fastest.
test "a seat in any passage is either unrated or feels the wind that blows down it" (
  width: Decimeters,
  degrees: Degrees,
  east: u8,
  north: u8,
) {
  set_time_limit(120s)
  middle = at(F64(east) / 128.0, F64(north) / 128.0)
  site = passage_site(F64(width) / 10.0, F64(degrees), middle)
  if Setup.new(site, quick).proposed.probes[1] is :too_narrow {
    // The settings promise that five cells are enough.
    expect width <= 100
    return
  }

  spots = finished(site, steadier).report().spots
  expect year_of(spots[1].proposed).peak_speed > 0.75 * westerly.speed
}

test "a site or a setting that's wrong is refused, and can be described" {
  expect Study.new(Site { ..kiosk_site(), winds: [] }, default_settings()) fails :no_winds
  expect Study.new(kiosk_site(), Settings { samples: 0 }) fails :bad_setting(:samples)
  expect describe(:bad_setting(:samples)) == "the setting samples is out of range"
  expect Study.new(kiosk_site(), Settings { allowance: -1 }) fails :bad_setting(:allowance)
  expect describe(:bad_setting(:allowance)) == "the setting allowance is out of range"
}

// A panic would end the map tool's process.
test "a wide hedge at a placeholder coordinate is refused" {
  hedge = Hedge { path: [at(-3.4e38, -3.4e38)], width: 100.0, porosity: 0.5 }
  site = Site { ..kiosk_site(), proposed: Layout { buildings: [], hedges: [hedge] }, spots: [] }
  expect Study.new(site, quick) fails :too_far_from_origin
}

test "any map is either refused or starts to run" (layout: Layout, seats: [Point], cell_size: F64) {
  // A generated porosity is seldom in range, and would hide whatever else is odd about its hedge.
  hedges = layout.hedges.map(hedge => Hedge { ..hedge, porosity: 0.05 })
  spots = seats.map(point => seat(point.x, point.y))
  site = Site { ..kiosk_site(), proposed: Layout { ..layout, hedges }, spots }
  var study = Study.new(site, Settings { ..quick, cell_size, max_cells: 10_000 }) catch _ { return }
  expect study.advance(2) == :running
}

test "each wind of a study gives what it would alone, for its own hours" {
  winds = [
    Wind { from_degrees: 270.0, speed: 5.0, hours: 7 },
    Wind { from_degrees: 10.0, speed: 9.0, hours: 300 },
    Wind { from_degrees: 135.0, speed: 7.0, hours: 0 },
    Wind { from_degrees: 90.0, speed: 6.0, hours: 5000 },
  ]

  together = finished(Site { ..kiosk_site(), winds }, quick)
  year = year_of(together.report().spots[0].proposed)
  var hours = 0.0
  for i, wind in winds {
    alone = finished(Site { ..kiosk_site(), winds: [wind] }, quick)
    expect alone.fields(0) == together.fields(i)
    expect year_of(alone.report().spots[0].proposed).winds == [year.winds[i]]
    hours += F64(wind.hours * year.winds[i].gusty) / 8.0
  }

  expect year.gusty_hours == hours and hours == 5307.0
}

// Two directions, with their speeds out of order.
fn rose_site() -> Site {
  winds = [
    (270.0, 3.0, 2000),
    (0.0, 4.0, 500),
    (270.0, 5.0, 1000),
    (360.0, 8.0, 100),
    (270.0, 20.0, 0),
  ].map(((from_degrees, speed, hours)) => Wind { from_degrees, speed, hours })
  Site { ..kiosk_site(), winds }
}

fn Study.has_fields(self, wind: Int) -> Bool {
  _ = @fields(wind) catch _ { return false }
  true
}

fn Study.winds_with_fields(self) -> List<Int> {
  List.filled_by(@rose.winds.size, wind => wind).filter(wind => @has_fields(wind))
}

test "winds from one direction share their steps, and get their fields after its last round" {
  rounds = each(1, 3)
  var study = Study.new(rose_site(), Settings { ..quick, rounds })
  expect study.schedule() == Study.new(rose_site(), quick).schedule()
  steps = rounds * study.schedule().total_steps()
  expect study.advance(steps - 1) == :running and study.winds_with_fields() == []
  expect study.progress().is_near(F64(steps - 1) / F64(2 * steps), 1e-12)
  expect study.advance(1) == :running and study.winds_with_fields() == [0, 2, 4]
  expect study.progress() == 0.5
  expect study.advance(steps - 1) == :running and study.winds_with_fields() == [0, 2, 4]
  expect study.fields(1) fails :unfinished and study.report() fails :unfinished
  expect study.advance(1) == :finished and study.winds_with_fields() == [0, 1, 2, 3, 4]
  expect study.progress() == 1.0 and study.report().samples == rounds * 8
}

test "sharing a run changes no wind's counts or fields" {
  (site, settings) = (rose_site(), Settings { ..quick, rounds: each(1, 2) })
  together = finished(site, settings)
  for i, wind in site.winds {
    alone = finished(Site { ..site, winds: [wind] }, settings)
    expect alone.fields(0) == together.fields(i)
    for spot in 0..2 {
      (own, shared) = (alone.report().spots[spot], together.report().spots[spot])
      expect year_of(own.existing).winds == [year_of(shared.existing).winds[i]]
      expect year_of(own.proposed).winds == [year_of(shared.proposed).winds[i]]
    }
  }
}

fn total_of(tallies: [Tally]) -> Tally {
  Tally {
    samples: tallies.sum(tally => tally.samples),
    gusty: tallies.sum(tally => tally.gusty),
    excess: tallies.sum(tally => tally.excess),
    peak: tallies.map(tally => tally.peak).max() else panic("there's a round"),
  }
}

// What each of three rounds over a sector of 30 degrees should be, as a study of its own.
fn rounds_alone(site: Site) -> List<Study> {
  [350.0, 0.0, 10.0].map(turn => {
    winds = site.winds.map(wind => Wind {
      ..wind,
      from_degrees: (wind.from_degrees + turn).floor_mod(360.0),
    })

    finished(Site { ..site, winds }, quick)
  })
}

test "each wind's counts and fields are those of its rounds, run alone and put together" {
  site = Site { ..rose_site(), existing: built([rectangle(6.0, 2.0, 8.0, 4.0)]) }
  (study, rounds) =
    (finished(site, Settings { ..quick, rounds: 3, sector: 30.0 }), rounds_alone(site))
  for wind in 0..site.winds.size {
    for stage in Stage.all {
      for spot in 0..2 {
        expect study.tally(stage, spot, wind)
          == total_of(rounds.map(round => round.tally(stage, spot, wind)))
      }

      fields = rounds.map(round => round.field(stage, wind))
      for i, cell in study.field(stage, wind).cells {
        cells = fields.map(field => field.cells[i])
        expect cell.east.is_near(cells.sum(part => part.east) / 3.0, 1e-5)
        expect cell.north.is_near(cells.sum(part => part.north) / 3.0, 1e-5)
        expect cell.peak_speed == cells.map(part => part.peak_speed).max()
      }
    }
  }
}

test "each round's change is the year's change in that round alone" {
  var site = rose_site()
  site.spots[1].comfort_limit = 0.5
  report = finished(site, Settings { ..quick, rounds: 3, sector: 30.0 }).report()
  rounds = rounds_alone(site).map(round => round.report())
  for spot in 0..2 {
    changes = report.spots[spot].round_changes
    expect changes == rounds.filter_map(round => round.spots[spot].change)
    expect changes[0] != changes[1] and changes[1] != changes[2] and changes[0] != changes[2]
  }

  // This seat is under the kiosk.
  expect report.spots[2].round_changes == []
}

test "from five rounds on, a spot that's rated in both layouts has a verdict" {
  rounds = each(4, 5)
  var site = kiosk_site()
  site.spots[0].comfort_limit = 5.5
  Report { spots, ranking, .. } = finished(site, Settings { ..quick, rounds }).report()
  expect ranking == [0]
  expect spots.map(spot => spot.verdict?.finding)
    == if rounds == 5 { [:worse, :no_worse, none] } else { [none, none, none] }
  if rounds == 5 {
    expect spots.map(spot => spot.verdict?.rise) == [1000.0, -1000.0, none]
  }
}

test "an allowance changes nothing in a study but an unsure spot's finding" {
  var site = kiosk_site()
  site.spots[0].comfort_limit = 6.0
  swap(edit site.existing, edit site.proposed)
  settings = Settings { ..quick, rounds: 5, sector: 90.0 }
  (strict, lenient) =
    (finished(site, settings), finished(site, Settings { ..settings, allowance: 8784 }))
  expect lenient.schedule() == strict.schedule() and lenient.fields(0) == strict.fields(0)

  var expected = strict.report()
  edit cleared = expected.spots[0].verdict else panic("there are enough rounds")
  expect cleared.finding == :unsure
  cleared.finding = :no_worse
  expect lenient.report() == expected
}

test "a warning changes no verdict" {
  report = finished(maps.lane_site(), Settings { ..steadier, rounds: 5 }).report()
  expect report.spots[0].proposed_warning is not none
  for spot in report.spots {
    expect spot.verdict is not none
      and spot.verdict == verdict.verdict_on(spot.round_changes, 40, 0)
  }
}

fn Study.tally(self, stage: Stage, spot: Size, wind: Size) -> Tally {
  rating = @report().spots[spot]
  year_of(if stage is :existing { rating.existing } else { rating.proposed }).winds[wind]
}

fn Study.field(self, stage: Stage, wind: Size) -> flow.Field {
  if stage is :existing { @fields(wind).existing } else { @fields(wind).proposed }
}

test "a wind that never blows is run, but doesn't set the year's peak" {
  gale = Wind { ..westerly, speed: 20.0, hours: 0 }
  (winds, peak): (List<Wind>, F64) = each(([westerly, gale], 5.0), ([gale], 0.0))
  spots = [at(0.0, 0.0), at(40.0, 40.0)].map(place => Spot { at: place, comfort_limit: 5.5 })
  site = Site { existing: open_ground, proposed: open_ground, spots, winds }
  study = finished(site, Settings { ..quick, warmup_crossings: 2.0 })
  expect study.fields(winds.size - 1).existing.cells.all(cell => cell.east.is_near(20.0, 0.1))
  for spot in study.report().spots {
    for layout in [spot.existing, spot.proposed] {
      year = year_of(layout)
      expect year.peak_speed.is_near(peak, 0.02)
      expect (year.winds[winds.size - 1].peak - 20_000).abs() < 100
    }
  }
}

// Powers of two scale exactly, so not even the last bit may differ.
test "a site that's scaled with its cells, and moved by whole ones, has the same wind" {
  plain = finished(hedged_site(1.0, at(0.0, 0.0)), quick)
  expected = plain.fields(0).proposed

  (scale, origin) = (each(0.25, 4.0), at(-4096.0, 1024.0))
  moved = finished(hedged_site(scale, origin), Settings { ..quick, cell_size: 2.0 * scale })
  expect moved.report() == plain.report()
  field = moved.fields(0).proposed
  expect field.cells == expected.cells and field.cell_size == 2.0 * scale
  expect field.origin
    == at(origin.x + expected.origin.x * scale, origin.y + expected.origin.y * scale)
}

fn hedged_site(scale: F64, origin: Point) -> Site {
  [a, b, c, d] = [(0.0, 0.0), (4.0, 8.0), (-5.0, 3.0), (3.0, 13.0)].map(
    ((x, y)) => at(origin.x + x * scale, origin.y + y * scale)
  ) else panic("there are four")
  hedge = Hedge { path: [c, d], width: 3.0 * scale, porosity: 0.5 }
  Site {
    ..kiosk_site(),
    proposed: Layout { buildings: [rectangle(a.x, a.y, b.x, b.y)], hedges: [hedge] },
    spots: [seat(c.x, c.y), seat(d.x, d.y)],
  }
}
