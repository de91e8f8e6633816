// Blows the winds from one direction through the existing and the proposed streets, side by side.
// Each round starts from still air, and adds its samples to those of the rounds before it.

part run_rules

import math { pi }
import ./air { Air, Velocity }
import ./comfort { Schedule, Tally }
import ./flow { Field, Flow }
import ./grid
import ./meter { Meter, add_sample_to, has_tallies, meters_at, sample_spots, stand_at }
import ./rose { bearing, turned }
import ./setup { Setup }
import ./site { Settings, Stage, Wind }
import ./street { Street }
import ./totals { Outcome }

// The air's viscosity is the open wind's speed times a cell's size, divided by this. Real air is
// far thinner, but a grid can't hold the eddies that would follow.
const cell_reynolds_number = 50.0

// The wind swings in from this many degrees to one side as it rises. Without that, the wake of a
// symmetrical building could stay steady, and free of gusts, until long after the warmup.
const starting_veer = 30.0

// The wind rises from nothing over this share of the warmup, since a sudden start sends out shocks.
const rising_share = 0.25

// One layout's half of a run. Each wind has its own list of meters.
type Trial { air: Air, meters: List<List<Meter?>>, flow: Flow }
  // The flow field and each spot's count have the same number of samples.
  claim every meters in @meters {
    every entry in meters {
      if entry is some(meter) { meter.tally.samples == @flow.samples }
    }
  }
  claim every meters in @meters {
    every entry in meters {
      if entry is some(meter) and @flow.samples == 0 { meter.tally == Tally {} }
    }
  }

// All the rounds of one direction, which every wind from that direction shares.
pub type Run {
  pub readonly schedule: Schedule,
  pub readonly rounds: Int,
  // The direction before any round turns it.
  from_degrees: F64,
  sector: F64,
  lattice_speed: F64,
  // For each wind that shares the run, what converts cells a step to meters a second. A wind's
  // position here is its slot.
  pub readonly scales: List<F64>,
  existing: Trial,
  proposed: Trial,
  // This counts from 0.
  pub readonly round: Size = 0,
  // The steps of this round that both layouts have taken and stayed stable.
  pub readonly steps: Size = 0,
  // The layout whose air left the model's limits, after which the run takes no more steps.
  pub readonly unstable: Stage? = none,
}
  claim @steps <= @schedule.total_steps() and @round < @rounds
  claim @existing.meters.size == @proposed.meters.size == @scales.size
  // Both layouts have just the samples that are due, and none is due during a warmup.
  claim @existing.flow.samples
    == @proposed.flow.samples
    == @round * @schedule.samples + @schedule.samples_by(@steps)

// The two fields have the same cells.
pub data Fields { existing: Field, proposed: Field }

// Each layout's air blows among its own walls and hedges, and is measured at its own spots.
pub spec fn Run.is_in(self, setup: Setup) -> Bool {
  @existing.is_in(setup.existing, setup) and @proposed.is_in(setup.proposed, setup)
}

// The run has this wind's direction, and has its speed in this slot.
pub spec fn Run.blows(self, wind: Wind, slot: Size, settings: Settings) -> Bool {
  identical(@from_degrees, bearing(wind))
    and @rounds == settings.rounds
    and identical(@sector, settings.sector)
    and identical(@lattice_speed, settings.lattice_speed)
    and slot < @scales.size
    and identical(@scales[slot], wind.speed / settings.lattice_speed)
}

// The two layouts' air and measurements are the same, to the last bit.
pub spec fn Run.is_mirrored(self) -> Bool { identical(@existing, @proposed) }

// The round hasn't begun, and the air in both layouts is still.
spec fn Run.is_at_rest(self) -> Bool {
  @steps == 0 and @existing.air.is_still() and @proposed.air.is_still()
}

// The winds have to be from one direction.
pub fn Run.new(setup: Setup, winds: [Wind]) -> Run {
  require setup.settings.rounds >= 1
  claim if setup.changes_nothing() { result.is_mirrored() }
  claim result.is_in(setup) and result.scales.size == winds.size
  claim every slot, wind in winds {
    if identical(bearing(wind), bearing(winds[0])) { result.blows(wind, slot, setup.settings) }
  }

  claim result.schedule == setup.schedule and result.unstable is none
  claim result.round == 0 and result.is_at_rest()

  Run {
    schedule: setup.schedule,
    rounds: setup.settings.rounds,
    from_degrees: bearing(winds[0]),
    sector: setup.settings.sector,
    lattice_speed: setup.settings.lattice_speed,
    scales: winds.map(wind => wind.speed / setup.settings.lattice_speed),
    existing: Trial.new(setup.existing, setup, winds.size),
    proposed: Trial.new(setup.proposed, setup, winds.size),
  }
}

// The layout whose air leaves the model's limits in the next step. The existing one goes first.
pub spec fn Run.unsound_layout(self) -> Stage? {
  if not @existing.air.stays_sound() { return :existing }
  if not @proposed.air.stays_sound() { return :proposed }
  none
}

// Takes a step in both layouts, unless the round is over.
pub fn Run.step(edit self) {
  claim @schedule == old @schedule and @round == old @round
  claim if @unstable is none { @steps == min(old @steps + 1, @schedule.total_steps()) }

  // Both layouts take one step in the same wind, and nothing else moves their air.
  claim if @steps > old @steps {
    @existing.air.follows(old @existing.air, (old self).open_wind())
      and @proposed.air.follows(old @proposed.air, (old self).open_wind())
  }

  // The counts and the fields are sampled together, and otherwise left alone.
  claim if @schedule.samples_by(@steps) > @schedule.samples_by(old @steps) {
    @existing.adds_sample_to(old @existing, @scales)
      and @proposed.adds_sample_to(old @proposed, @scales)
  } else {
    @existing.adds_nothing_to(old @existing) and @proposed.adds_nothing_to(old @proposed)
  }

  claim if (old self).is_mirrored() and @unstable is none { @is_mirrored() }

  // Instability is never missed, forgotten or made up.
  claim (@unstable is not none) == (old @unstable is not none or Air.step returned false)
  claim if old @unstable is none and old @steps < @schedule.total_steps() {
    @unstable == (old self).unsound_layout()
  }

  claim if @unstable is not none { @steps == old @steps }

  if @unstable is not none or @is_round_over() { return }

  open_wind = @open_wind()
  if not @existing.air.step(open_wind) {
    @unstable = :existing
  } else if not @proposed.air.step(open_wind) {
    @unstable = :proposed
  } else {
    @steps += 1
    if @schedule.is_sampled(@steps) {
      @existing.sample(@scales)
      @proposed.sample(@scales)
    }
  }
}

pub fn Run.is_round_over(self) -> Bool { @steps == @schedule.total_steps() }
pub fn Run.has_next_round(self) -> Bool { @round + 1 < @rounds }

// Begins the next round from still air, and keeps what has been measured.
pub fn Run.start_next_round(edit self) {
  require @unstable is none, @steps == @schedule.total_steps(), @round + 1 < @rounds
  claim @round == old @round + 1 and @is_at_rest()
  claim @existing.adds_nothing_to(old @existing) and @proposed.adds_nothing_to(old @proposed)
  claim if (old self).is_mirrored() { @is_mirrored() }

  @existing.air.calm()
  @proposed.air.calm()
  @round += 1
  @steps = 0
}

// Returns one wind's tallies over all the rounds so far, once this one has taken all of its steps.
pub fn Run.outcome(self, slot: Size) -> Outcome? {
  claim (result is not none) == (@unstable is none and @steps == @schedule.total_steps())
  claim if result is some(outcome) { outcome.has_samples((@round + 1) * @schedule.samples) }
  claim if result is some(outcome) {
    has_tallies(@existing.meters[slot], outcome.existing)
      and has_tallies(@proposed.meters[slot], outcome.proposed)
  }

  if @unstable is not none or not @is_round_over() { return none }
  Outcome { existing: @existing.tallies(slot), proposed: @proposed.tallies(slot) }
}

// Only a run that has finished its last round has fields.
pub fn Run.fields(self, slot: Size) -> Fields {
  require @unstable is none, @steps == @schedule.total_steps(), @round + 1 == @rounds
  claim identical(result.existing, @existing.flow.field(@existing.air, @scales[slot]))
  claim identical(result.proposed, @proposed.flow.field(@proposed.air, @scales[slot]))

  Fields {
    existing: @existing.flow.field(@existing.air, @scales[slot]),
    proposed: @proposed.flow.field(@proposed.air, @scales[slot]),
  }
}

// The fields of each wind that shares the run, by its slot.
pub fn Run.all_fields(self) -> List<Fields> { List.filled_by(@scales.size, slot => @fields(slot)) }

fn Run.open_wind(self) -> Velocity {
  progress = min(F64(@steps + 1) / (rising_share * F64(@schedule.warmup_steps)), 1.0)
  strength = (1.0 - (pi * progress).cos()) / 2.0
  from = (
    turned(@from_degrees, @sector, @round, @rounds) + (1.0 - strength) * starting_veer
  ).to_radians()
  speed = strength * @lattice_speed
  Velocity { east: F32(-speed * from.sin()), north: F32(-speed * from.cos()) }
}

spec fn Trial.is_in(self, street: Street, setup: Setup) -> Bool {
  @air.walls == street.walls
    and identical(@air.drag, street.drag)
    and identical(@flow.grid, setup.grid)
    and every meters in @meters { stand_at(meters, street.probes, setup.spots) }
}

// The flow and every meter have one more sample than `before`, of the air as it is now.
spec fn Trial.adds_sample_to(self, before: Trial, scales: [F64]) -> Bool {
  @flow.adds(before.flow, @air)
    and @meters.size == before.meters.size == scales.size
    and every slot, scale in scales {
      add_sample_to(@meters[slot], before.meters[slot], @air, scale)
    }
}

spec fn Trial.adds_nothing_to(self, before: Trial) -> Bool {
  identical(@flow, before.flow) and @meters == before.meters
}

fn Trial.new(street: Street, setup: Setup, wind_count: Size) -> Trial {
  claim result.flow.samples == 0 and result.is_in(street, setup)
  claim result.meters.size == wind_count

  viscosity = setup.settings.lattice_speed / cell_reynolds_number
  Trial {
    air: Air.new(street.walls, street.drag, grid.border, viscosity),
    meters: List.filled(wind_count, meters_at(street.probes, setup.spots)),
    flow: Flow.new(setup.grid),
  }
}

fn Trial.sample(edit self, scales: [F64]) {
  require scales.size == @meters.size
  claim @adds_sample_to(old self, scales) and identical(@air, old @air)

  @flow.sample(@air)
  for slot, edit meters in @meters { sample_spots(edit meters, @air, scales[slot]) }
}

fn Trial.tallies(self, slot: Size) -> List<Tally?> { @meters[slot].map(meter => meter?.tally) }
