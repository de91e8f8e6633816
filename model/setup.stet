// Checks a site, and prepares it once for all of a study's runs.

import ./comfort { SampleCount, Schedule }
import ./grid { Grid }
import ./site { Problem, Settings, Site, Spot }
import ./street { Street }

// All that the runs of a study have in common.
pub data Setup {
  grid: Grid,
  existing: Street,
  proposed: Street,
  spots: List<Spot>,
  settings: Settings,
  schedule: Schedule,
}

// The grid and the schedule are the ones that the caller asked for, and each street was made from
// the whole of its own layout.
pub spec fn Setup.is_of(self, site: Site, settings: Settings) -> Bool {
  identical(@spots, site.spots)
    and identical(@settings, settings)
    and Grid.new(site, settings) returns shared_grid
    and identical(@grid, shared_grid)
    and @schedule == Schedule.new(settings, @grid.extent)
    and identical(@existing, Street.new(site.existing, site.spots, @grid))
    and identical(@proposed, Street.new(site.proposed, site.spots, @grid))
}

pub spec fn Setup.changes_nothing(self) -> Bool { identical(@existing, @proposed) }

pub fn Setup.new(site: Site, settings: Settings) -> Setup fails Problem {
  claim if succeeds { result.schedule.samples == settings.samples }
  claim if succeeds { result.is_of(site, settings) }

  settings.check()
  site.check()
  shared_grid = Grid.new(site, settings)
  Setup {
    grid: shared_grid,
    existing: Street.new(site.existing, site.spots, shared_grid),
    proposed: Street.new(site.proposed, site.spots, shared_grid),
    spots: site.spots,
    settings,
    schedule: Schedule.new(settings, shared_grid.extent),
  }
}

// The samples that each wind has once all of its rounds are over.
pub fn Setup.total_samples(self) -> SampleCount { @settings.rounds * @schedule.samples }
