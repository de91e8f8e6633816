const extent = Extent { width: 40, height: 100 }

test "a schedule is measured in crossings of the grid's longer side" {
  settings = Settings {
    lattice_speed: 0.125,
    warmup_crossings: 2.0,
    sampling_crossings: 3.0,
    samples: 7,
  }

  schedule = Schedule.new(settings, extent)
  expect schedule == Schedule { warmup_steps: 1600, interval: 343, samples: 7 }
  expect schedule.total_steps() == 4001
}

test "each sample gets a step of its own" {
  expect Schedule.new(Settings { sampling_crossings: 0.0 }, extent).interval == 1
}

test "the longest schedule fits" {
  settings = Settings {
    lattice_speed: 0.01,
    warmup_crossings: 1000.0,
    sampling_crossings: 1000.0,
    samples: each(1, max_samples),
  }

  expect Schedule.new(settings, Extent { width: 65_536, height: 18 }).total_steps() > 13_000_000_000
}

test "samples start an interval after the warmup, and the last step is one" {
  schedule = Schedule { warmup_steps: 6, interval: 3, samples: 2 }
  steps = List.filled_by(schedule.total_steps() + 1, step => step)
  expect steps.filter(step => schedule.is_sampled(step)) == [9, 12]
}

test "only a speed above the limit is gusty" {
  var tally = Tally {}
  for speed in [3.999, 4.0, 4.5, 4.001, 0.0] { tally = tally.plus(to_speed(speed), 4000) }

  expect tally == Tally { samples: 5, gusty: 2, excess: 501, peak: 4500 }
}

test "a speed is rounded to the nearest millimeter a second" {
  expect [4.0004, 4.0006, 1.001].map(speed => to_speed(speed)) == [4000, 4001, 1001]
}
