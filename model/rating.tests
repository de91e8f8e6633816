import ./comfort { Schedule }
import ./geometry { Cell }
import ./grid { Grid }
import ./maps { kiosk_site, seat, westerly }
import ./reports { year_of }
import ./shapes
import ./site { Settings, Wind }
import ./walls { Walls }

fn tally(gusty: SampleCount, excess: Size) -> Tally? {
  Tally { samples: 10, gusty, excess, peak: 4000 + excess }
}

// Each pair is one spot's tally before and after.
fn wind_of(hours: Int, spots: [(Tally?, Tally?)]) -> WindTotals {
  outcome = Outcome { existing: spots.map(pair => pair.0), proposed: spots.map(pair => pair.1) }
  WindTotals { hours, outcome }
}

// A street in which these were measured. `unmeasured` says why a spot has no tally.
fn street_of(tallies: [Tally?], unmeasured: Probe) -> Street {
  probes =
    tallies.map(entry => if entry is none { unmeasured } else { :in_cells([Cell { x: 1, y: 1 }]) })
  Street { walls: Walls.new(shapes.small, []), drag: [], probes, warnings: probes.map(_ => none) }
}

fn report_of(
  winds: [WindTotals],
  samples: SampleCount = 10,
  unmeasured: Probe = :indoors,
) -> Report {
  Outcome { existing, proposed } = winds[0].outcome
  var ledger =
    Ledger.new(winds.map(wind => Wind { ..westerly, hours: wind.hours }), existing.size, 1)
  for i, wind in winds { ledger.record(i, 0, wind.outcome) }

  settings = Settings { samples }
  shared_grid = Grid.new(kiosk_site(), settings)
  Report.new(ledger, Setup {
    grid: shared_grid,
    existing: street_of(existing, unmeasured),
    proposed: street_of(proposed, unmeasured),
    spots: existing.map(_ => seat(0.0, 0.0)),
    settings,
    schedule: Schedule.new(settings, shared_grid.extent),
  })
}

fn ranking_of(spots: [(Tally?, Tally?)]) -> List<Size> { report_of([wind_of(100, spots)]).ranking }

test "spots that worsen are ranked worst first, with ties in the site's order" {
  slightly = (tally(1, 10), tally(2, 20))
  sharply = (tally(1, 10), tally(2, 900))
  often = (tally(0, 0), tally(5, 5))
  same = (tally(3, 30), tally(3, 30))
  better = (tally(9, 90), tally(1, 10))
  expect ranking_of([slightly, same, often, better, slightly, sharply]) == [2, 5, 0, 4]
  expect ranking_of([]) == []
}

test "a seat whose gusts get stronger is ranked, even if they're no more frequent" {
  expect ranking_of([(tally(10, 100), tally(9, 5000)), (tally(10, 100), tally(10, 5000))]) == [1, 0]
}

test "a spot that's indoors or cramped is rated only where it isn't, and isn't ranked" {
  (unmeasured, unrated): (Probe, Rating) = each((:indoors, :indoors), (:too_narrow, :too_narrow))
  wind = wind_of(100, [(tally(1, 1), none), (none, tally(9, 9)), (none, none)])
  Report { spots, ranking, .. } = report_of([wind], 10, unmeasured)
  expect year_of(spots[0].existing).gusty_hours == 10.0 and spots[0].proposed == unrated
  expect spots[1].existing == unrated and year_of(spots[1].proposed).gusty_hours == 90.0
  expect spots[2].existing == unrated and spots[2].proposed == unrated
  expect spots.all(spot => spot.change is none and spot.worst_wind is none) and ranking == []
  expect spots.all(spot => spot.round_changes == [])
}

test "each wind counts for as long as it blows" {
  winds = [
    wind_of(10, [(tally(0, 0), tally(10, 700)), (tally(0, 0), tally(10, 10))]),
    wind_of(1000, [(tally(2, 20), tally(3, 20)), (tally(2, 20), tally(1, 10))]),
  ]

  Report { spots, ranking, .. } = report_of(winds)
  expect year_of(spots[0].existing).gusty_hours == 200.0
    and year_of(spots[0].proposed).gusty_hours == 310.0
  expect year_of(spots[0].existing).peak_speed == 4.02
    and year_of(spots[0].proposed).peak_speed == 4.7
  expect spots[0].change == Change { gusty: 1100, excess: 7000 }
  expect spots[0].round_changes == [Change { gusty: 1100, excess: 7000 }]
  expect spots.map(spot => spot.worst_wind) == [1, none] and ranking == [0]
}

type Gusts = Int where 0 <= it <= 10
data DrawnWind { hours: u8, before: (Gusts, u16), after: (Gusts, u16) }

fn report_on(drawn: [DrawnWind]) -> Report {
  winds = drawn.map(wind => {
    wind_of(wind.hours, [(tally(wind.before.0, wind.before.1), tally(wind.after.0, wind.after.1))])
  })

  report_of(winds)
}

test "a wind of 0 hours changes nothing in a report but its own counts" (
  first: DrawnWind,
  rest: List<DrawnWind>,
  idle: DrawnWind,
  place: u8,
) {
  var winds = [first] + rest
  expected = report_on(winds)
  at = Int(place) % (winds.size + 1)
  winds.insert(at, DrawnWind { ..idle, hours: 0 })

  var report = report_on(winds)
  edit spot = report.spots[0]
  if edit spot.existing is :rated(year) { year.winds.remove(at) }
  if edit spot.proposed is :rated(year) { year.winds.remove(at) }
  expect spot.worst_wind != at
  if spot.worst_wind is some(worst) and worst > at { spot.worst_wind = worst - 1 }
  expect report == expected
}

test "the worst wind is the one that does the harm, when only the gusts' strength grows" {
  winds = [
    wind_of(5, [(tally(10, 50), tally(10, 40))]),
    wind_of(5, [(tally(10, 50), tally(9, 900))]),
  ]
  expect report_of(winds).spots[0].worst_wind == 1
}

test "the largest tallies don't overflow" {
  most = Tally {
    samples: 1_000_000,
    gusty: 1_000_000,
    excess: 10_000_000_000_000,
    peak: 10_000_000,
  }

  report = report_of([wind_of(8784, [(Tally { samples: 1_000_000 }, most)])], 1_000_000)
  expect year_of(report.spots[0].proposed).gusty_hours == 8784.0
}
