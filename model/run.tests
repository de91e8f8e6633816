import ./streets { kiosk_site, westerly }

// The schedule is cut short, so that these tests stay quick. test/hosts.sh runs whole ones.
fn short_run(site: Site, warmup_steps: comfort.Steps, lattice_speed: F64 = 0.1) -> Run {
  setup = Setup.new(site, Settings { margin: 0.0, lattice_speed })
  Run.new(Setup { ..setup, schedule: Schedule { warmup_steps, interval: 3, samples: 4 } }, westerly)
}

fn Run.take_steps(edit self, count: Int) {
  for _ in 0..count { @step() }
}

test "nothing is counted during the warmup, however gusty it is" {
  var site = kiosk_site()
  site.spots[0].comfort_limit = 0.0
  var run = short_run(site, 60)
  run.take_steps(62)
  expect run.existing.tallies()[0] == Tally {} and run.proposed.tallies()[0] == Tally {}

  run.take_steps(9)
  expect run.outcome() is none

  // The last of these steps is one too many, and does nothing.
  run.take_steps(2)
  outcome = run.outcome() else panic("the run is over")
  expect outcome.existing[0]?.gusty == 4 and outcome.proposed[0]?.gusty == 4
  expect outcome.existing.map(tally => tally?.samples) == [4, 4, 4]
  expect outcome.proposed.map(tally => tally?.samples) == [4, 4, none]
}

test "a proposal that changes nothing measures exactly the same" {
  var run = short_run(Site { ..kiosk_site(), existing: kiosk_site().proposed }, 60)
  run.take_steps(72)
  outcome = run.outcome() else panic("the run is over")
  expect outcome.existing == outcome.proposed and outcome.existing[0]?.peak != 0
}

test "the wind comes from the direction that it's named for" {
  (from_degrees, east, north) = each((0.0, 0, -100), (90.0, -100, 0), (210.0, 50, 87))
  var run = Run { ..short_run(kiosk_site(), 4), from_degrees }
  wind = run.open_wind()
  expect (wind.east * 1000.0).round() == F32(east) and (wind.north * 1000.0).round() == F32(north)
}

test "a run that becomes unstable says which layout did, stops, and has no outcome" {
  stage = each(Stage.all)
  var site = kiosk_site()
  if stage is :existing { swap(edit site.existing, edit site.proposed) }

  var run = short_run(site, 200, lattice_speed: 0.3)
  run.take_steps(212)
  expect run.unstable == stage and run.steps < 200 and run.outcome() is none
}
