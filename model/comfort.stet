// When samples are taken, and what's counted from them.

import ./site { Settings, max_samples }
import ./walls { Extent }

// The longest schedule that the settings and the grid allow is well under this.
pub type Steps = Int where 0 <= it <= 1 << 40
pub type SampleCount = Int where 0 <= it <= max_samples

// The steps of one round. A sample is taken at the end of each interval after the warmup.
pub data Schedule { warmup_steps: Steps, interval: Steps, samples: SampleCount }
  where interval >= 1 and samples >= 1

// The settings have to have passed their check.
pub fn Schedule.new(settings: Settings, extent: Extent) -> Schedule {
  claim result.samples == settings.samples

  crossing = F64(max(extent.width, extent.height)) / settings.lattice_speed
  sampling_steps = whole_steps(settings.sampling_crossings * crossing)
  Schedule {
    warmup_steps: whole_steps(settings.warmup_crossings * crossing),
    interval: max(sampling_steps.ceil_div(settings.samples), 1),
    samples: settings.samples,
  }
}

fn whole_steps(steps: F64) -> Steps {
  steps.ceil().to_int(0, 1 << 40) else panic("checked settings give a schedule that fits")
}

pub fn Schedule.total_steps(self) -> Int { @warmup_steps + @interval * @samples }

// The number of samples that are due once so many steps have been taken.
pub spec fn Schedule.samples_by(self, steps: Int) -> Int {
  if steps <= @warmup_steps { 0 } else { (steps - @warmup_steps) / @interval }
}

// Returns whether a sample is taken after a step. The first step is 1.
pub fn Schedule.is_sampled(self, step: Int) -> Bool {
  claim @samples_by(step) == @samples_by(step - 1) + Int(result)

  step > @warmup_steps and (step - @warmup_steps) % @interval == 0
}

// A speed in millimeters a second. Counting in whole numbers makes ties and totals exact.
pub type Speed = Int where 0 <= it <= 10_000_000

pub fn to_speed(meters_per_second: F64) -> Speed {
  (meters_per_second * 1000.0).round().to_int(0, 10_000_000)
    else panic("a stable run's air is at most 40 times as fast as its wind")
}

// What was measured at one spot, in one layout and one wind, over all of its rounds. Speeds are in
// millimeters a second.
pub data Tally {
  samples: SampleCount = 0,
  // The samples that were over the spot's comfort limit.
  gusty: SampleCount = 0,
  // How far over it they were, in total.
  excess: Size = 0,
  peak: Speed = 0,
}

pub fn Tally.plus(self, speed: Speed, limit: Speed) -> Tally {
  claim result.samples == @samples + 1 and result.peak == max(@peak, speed)
  claim result.gusty == @gusty + Int(speed > limit)
  claim result.excess == @excess + max(speed - limit, 0)

  var next = Tally { ..self, samples: @samples + 1, peak: max(@peak, speed) }
  if speed > limit {
    next.gusty += 1
    next.excess += speed - limit
  }

  next
}
