// What the map tool supplies. No field has a range in its type, because a C caller that broke one
// would be stopped. `check` gives it a Problem to show instead.

// A place on a projected map, in meters east and north of any origin.
pub data Point { x: F64, y: F64 }

// A solid footprint of three corners or more, in either order. The last is joined to the first.
pub data Building { outline: List<Point> }

pub data Hedge {
  // The hedge's center line. A single point makes a round bush.
  path: List<Point>,
  // In meters.
  width: F64,
  // The share of the hedge that can be seen through, from 0.05 to 1. A denser one is a Building.
  porosity: F64,
}

// Everything that stands in one version of the streets.
pub data Layout { buildings: List<Building>, hedges: List<Hedge> }

// A place where people sit or wait.
pub data Spot {
  at: Point,
  // Air that's faster than this counts as gusty. In meters a second, from 0 to 100.
  comfort_limit: F64,
}

pub data Wind {
  // Where it blows from, in degrees clockwise from north, from 0 to 360.
  from_degrees: F64,
  // Over open ground at street level, in meters a second. It's above 0 and at most 100.
  speed: F64,
  // How many hours a year it blows.
  hours: Int,
}

pub data Site {
  existing: Layout,
  // The whole of the streets afterward, including whatever stays.
  proposed: Layout,
  spots: List<Spot>,
  winds: List<Wind>,
}

pub data Settings {
  // In meters. A passage needs about five cells across it.
  cell_size: F64 = 2.0,
  // The open ground on each side, as a multiple of the site's longer side. Below 3, the grid's
  // edges can hold a wake steady, so that its gusts are missed.
  margin: F64 = 3.0,
  // The open wind's speed in cells a step, from 0.01 to 0.3. Lower is steadier, and takes longer.
  lattice_speed: F64 = 0.04,
  // How long to wait before sampling, in crossings of the grid by the open wind, from 1 to 1,000.
  warmup_crossings: F64 = 2.0,
  // How long to sample for, in crossings, from 0 to 1,000. It's at least a step for each sample.
  sampling_crossings: F64 = 4.0,
  // How many samples to take of each wind in a round, from 1 to 1,000,000.
  samples: Int = 500,
  // A site that needs more cells than this is refused.
  max_cells: Int = 4_000_000,
  // How many times to run each direction, turned differently each time, from 1 to 100. Rounds times
  // samples is at most 1,000,000.
  rounds: Int = 1,
  // The degrees that each direction stands for, from 1 to 90. Its rounds are spread over them.
  sector: F64 = 10.0,
  // How many more gusty hours a year are too few to matter, from 0 to 8,784. It can only turn the
  // verdict on a spot that isn't ranked from unsure into no worse.
  allowance: Int = 0,
}

pub type Stage = existing | proposed

// A building or a hedge, by its position in its layout's list.
pub data Feature { stage: Stage, index: Size }

pub type Setting =
  | cell_size
  | margin
  | lattice_speed
  | warmup_crossings
  | sampling_crossings
  | samples
  | max_cells
  | rounds
  | sector
  | allowance

// Why a site can't be studied. Positions in lists count from 0.
pub type Problem =
  | bad_setting(Setting)
  | bad_building(Feature)
  | bad_hedge(Feature)
  | bad_spot(Size)
  | bad_wind(Size)
  | no_winds
  | too_many_hours
  | empty_map
  | grid_too_large
  | too_far_from_origin

Problem is Shown {
  fn text(self) -> Text {
    match self {
      :bad_setting(setting) => "the setting {setting.name} is out of range"
      :bad_building(at) => "{at.stage.name} building {at.index} needs three or more finite corners"
      :bad_hedge(at) => "{at.stage.name} hedge {at.index} needs a finite path, a width, and a porosity from 0.05 to 1"
      :bad_spot(index) => "spot {index} needs a finite position and a limit from 0 to 100 m/s"
      :bad_wind(index) => "wind {index} has a direction, a speed or hours that are out of range"
      :no_winds => "there are no winds to study"
      :too_many_hours => "the winds blow for more hours than a year has"
      :empty_map => "there are no buildings, hedges or spots"
      :grid_too_large => "the grid would pass max_cells, or 65,536 cells a side: use a larger cell_size or less margin"
      :too_far_from_origin => "the coordinates are too large to place on cells of this size"
    }
  }
}

pub const hours_in_leap_year = 8784
pub const max_samples = 1_000_000
pub const max_rounds = 100

// No street has such a wind, and the model leaves out the compression that would come with it.
const max_wind_speed = 100.0

pub fn Settings.check(self) fails Problem {
  if not (@cell_size.is_finite() and @cell_size > 0.0) { fail :bad_setting(:cell_size) }
  if not (@margin.is_finite() and @margin >= 0.0) { fail :bad_setting(:margin) }
  if not 0.01 <= @lattice_speed <= 0.3 { fail :bad_setting(:lattice_speed) }
  if not 1.0 <= @warmup_crossings <= 1000.0 { fail :bad_setting(:warmup_crossings) }
  if not 0.0 <= @sampling_crossings <= 1000.0 { fail :bad_setting(:sampling_crossings) }
  if not 1 <= @samples <= max_samples { fail :bad_setting(:samples) }
  if @max_cells < 1 { fail :bad_setting(:max_cells) }
  if not 1 <= @rounds <= max_rounds or @rounds * @samples > max_samples {
    fail :bad_setting(:rounds)
  }

  if not 1.0 <= @sector <= 90.0 { fail :bad_setting(:sector) }
  if not 0 <= @allowance <= hours_in_leap_year { fail :bad_setting(:allowance) }
}

pub fn Site.check(self) fails Problem {
  @existing.check(:existing)
  @proposed.check(:proposed)
  if @spots.find_where(spot => not spot.is_valid()) is some(index) { fail :bad_spot(index) }
  if @winds.find_where(wind => not wind.is_valid()) is some(index) { fail :bad_wind(index) }
  if @winds.is_empty() { fail :no_winds }
  if @winds.sum(wind => wind.hours) > hours_in_leap_year { fail :too_many_hours }
}

fn Layout.check(self, stage: Stage) fails Problem {
  if @buildings.find_where(building => not building.is_valid()) is some(index) {
    fail :bad_building(Feature { stage, index })
  }

  if @hedges.find_where(hedge => not hedge.is_valid()) is some(index) {
    fail :bad_hedge(Feature { stage, index })
  }
}

fn Point.is_finite(self) -> Bool { @x.is_finite() and @y.is_finite() }

fn Building.is_valid(self) -> Bool {
  @outline.size >= 3 and @outline.all(corner => corner.is_finite())
}

fn Hedge.is_valid(self) -> Bool {
  not @path.is_empty()
    and @path.all(point => point.is_finite())
    and @width.is_finite()
    and @width > 0.0
    and 0.05 <= @porosity <= 1.0
}

fn Spot.is_valid(self) -> Bool { @at.is_finite() and 0.0 <= @comfort_limit <= max_wind_speed }

fn Wind.is_valid(self) -> Bool {
  0.0 <= @from_degrees <= 360.0
    and 0.0 < @speed <= max_wind_speed
    and 0 <= @hours <= hours_in_leap_year
}
