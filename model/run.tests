import ./comfort { to_speed }
import ./geometry { Cell }
import ./maps { built, kiosk_site, rectangle, westerly }
import ./site { Site }

// The schedule is cut short, so that these tests stay quick. test/hosts.sh runs whole ones.
fn short_run(site: Site, warmup_steps: comfort.Steps, lattice_speed: F64 = 0.1) -> Run {
  setup = Setup.new(site, Settings { margin: 0.0, lattice_speed })
  Run.new(Setup { ..setup, schedule: Schedule { warmup_steps, interval: 3, samples: 4 } }, [
    westerly,
  ])
}

fn Run.take_steps(edit self, count: Int) {
  for _ in 0..count { @step() }
}

test "nothing is counted during the warmup, however gusty it is" {
  var site = kiosk_site()
  site.spots[0].comfort_limit = 0.0
  var run = short_run(site, 60)
  run.take_steps(62)
  expect run.existing.tallies(0)[0] == Tally {} and run.proposed.tallies(0)[0] == Tally {}

  run.take_steps(9)
  expect run.outcome(0) is none

  // The last of these steps is one too many, and does nothing.
  run.take_steps(2)
  outcome = run.outcome(0) else panic("the run is over")
  expect outcome.existing[0]?.gusty == 4 and outcome.proposed[0]?.gusty == 4
  expect outcome.existing.map(tally => tally?.samples) == [4, 4, 4]
  expect outcome.proposed.map(tally => tally?.samples) == [4, 4, none]
}

test "a proposal that changes nothing measures exactly the same" {
  var run = short_run(Site { ..kiosk_site(), existing: kiosk_site().proposed }, 60)
  run.take_steps(72)
  outcome = run.outcome(0) else panic("the run is over")
  expect outcome.existing == outcome.proposed and outcome.existing[0]?.peak != 0
}

test "the wind comes from the direction that it's named for" {
  (from_degrees, east, north) = each((0.0, 0, -100), (90.0, -100, 0), (210.0, 50, 87))
  var run = Run { ..short_run(kiosk_site(), 4), from_degrees }
  wind = run.open_wind()
  expect (wind.east * 1000.0).round() == F32(east) and (wind.north * 1000.0).round() == F32(north)
}

test "the wind swings in as it rises, and is steady from a quarter of the way through the warmup" {
  var run = short_run(kiosk_site(), 80)
  run.take_steps(9)
  Velocity { east, north } = run.open_wind()
  expect F64(east).hypot(F64(north)).is_near(0.05, 1e-6)
  expect F64(north).atan2(F64(east)).to_degrees().is_near(-15.0, 1e-3)

  run.take_steps(10)
  steady = run.open_wind()
  expect steady.east == 0.1 and steady.north.abs() < 1e-9
  run.take_steps(70)
  expect run.open_wind() == steady
}

// Every result depends on this, so the 50 is written out and isn't taken from the code.
test "the air's viscosity is the open wind's speed times a cell's size, divided by 50" {
  lattice_speed = each(0.01, 0.04, 0.3)
  run = short_run(kiosk_site(), 4, lattice_speed)

  // The air measures lengths in cells, so a cell's size is 1.
  for made in [run.existing.air, run.proposed.air] {
    expect made == Air.new(made.walls, made.drag, grid.border, lattice_speed / 50.0)
  }
}

test "a run that becomes unstable says which layout did, stops, and has no outcome" {
  stage = each(Stage.all)
  var site = kiosk_site()
  if stage is :existing { swap(edit site.existing, edit site.proposed) }

  var run = short_run(site, 200, lattice_speed: 0.3)
  run.take_steps(212)
  expect run.unstable == stage and run.steps < 200 and run.outcome(0) is none
}

// The wind is still rising or settling here, so a sample from any other step would show.
test "the fields and the counts are of the air at the sampled steps, and at no others" {
  var site = Site { ..kiosk_site(), existing: built([rectangle(6.0, 2.0, 10.0, 6.0)]) }
  site.spots[1].comfort_limit = 0.5
  var run = short_run(site, 40), before = List<Air>(), after = List<Air>()
  for step in 1..=52 {
    run.step()
    if step is 43 | 46 | 49 | 52 {
      before.push(run.existing.air)
      after.push(run.proposed.air)
    }
  }

  outcome = run.outcome(0) else panic("the run is over")
  check_field(run.fields(0).existing, before)
  check_field(run.fields(0).proposed, after)

  // The map's origin is 20 cells from the grid's corner. The first seat is in the open, and the
  // second has a wall to its east before, and to its west after.
  for (tallies, airs, west) in [(outcome.existing, before, 21), (outcome.proposed, after, 22)] {
    expect tallies[0] == plain_tally(airs, [Cell { x: 21, y: 26 }], 4000)
    in_sight = List.filled_by(6, i => Cell { x: west + i % 2, y: 21 + i / 2 })
    expect tallies[1] == plain_tally(airs, in_sight, 500)
  }
}

// A lattice speed of 0.1 stands for the westerly's 5 m/s.
const plain_scale = 50.0

fn check_field(field: Field, airs: [Air]) {
  for i, cell in field.cells {
    seen =
      airs.map(air => air.velocity(Cell { x: 16 + i % field.columns, y: 16 + i / field.columns }))

    expect F64(cell.east).is_near(seen.sum(v => F64(v.east)) * plain_scale / 4.0, 1e-5)
    expect F64(cell.north).is_near(seen.sum(v => F64(v.north)) * plain_scale / 4.0, 1e-5)
    peak = seen.map(v => F64(v.east).hypot(F64(v.north))).max() else panic("there are four")
    expect F64(cell.peak_speed).is_near(peak * plain_scale, 1e-5)
  }
}

fn plain_tally(airs: [Air], cells: [Cell], limit: Int) -> Tally {
  speeds = airs.map(air => {
    cells.map(cell => to_speed(F64(air.velocity(cell).speed()) * plain_scale)).max()
      else panic("there's a cell")
  })

  Tally {
    samples: speeds.size,
    gusty: speeds.count(speed => speed > limit),
    excess: speeds.sum(speed => max(speed - limit, 0)),
    peak: speeds.max() else panic("there are four"),
  }
}
