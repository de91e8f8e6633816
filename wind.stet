// Wind at Street Level: compares gusty spots before and after a proposed building.
//
// Make a Study of a Site, call `advance` until it's no longer running, and then ask for its report.

import ./model/air { Air }
import ./model/comfort { Schedule }
import ./model/grid { Grid }
import ./model/ledger { Ledger }
import ./model/rating { Report, is_ranking }
import ./model/rose { Rose }
import ./model/run { Fields, Run }
import ./model/setup { Setup }
import ./model/site { Problem, Settings, Site, Stage }
import ./model/verdict { is_verdict_on }

// Where the air left the model's limits. A lower `lattice_speed` usually cures it.
pub data Instability {
  // The position in the site's list of the first wind from that direction.
  wind: Size,
  stage: Stage,
  // The step of that round, counting from 1.
  step: Size,
  // This counts from 0.
  round: Size,
}

pub type Status = running | finished | unstable(Instability)

// Why a study has no results to give.
pub type NoResult = unfinished | unstable(Instability) | no_such_wind

type State = running(Run) | finished | unstable(Instability)

// Runs each of a site's directions in turn, through all of its rounds. It keeps its own copy of
// what it needs from the site.
pub type Study {
  setup: Setup,
  rose: Rose,
  ledger: Ledger,
  // For each direction that has finished, the fields of its winds.
  flows: List<List<Fields>>,
  state: State,
  // The run of each of those directions. Only the claims keep them.
  runs: ProofOnly<List<Run>> = proof_only([]),
}
  claim @setup.existing.probes.size == @setup.spots.size
  claim @runs.size == @flows.size <= @rose.directions.size and @rose.winds.size > 0
  claim if @state is :finished { @flows.size == @rose.directions.size }
  claim if @state is :running(current) {
    current.schedule == @setup.schedule
      and current.unstable is none
      and current.steps < current.schedule.total_steps()
      and @flows.size < @rose.directions.size
  }
  claim if @state is :running(current) { is_run_of(current, @flows.size, @rose, @setup) }
  // Each wind counts for its own hours, and its tallies and fields come from its direction's run.
  claim @ledger.has_shape_of(@rose.winds, @setup.spots.size, @setup.settings.rounds)
  claim every direction, run in @runs {
    is_run_of(run, direction, @rose, @setup)
      and run.schedule == @setup.schedule
      and run.round + 1 == @setup.settings.rounds
      and @flows[direction].size == @rose.directions[direction].size
      and every slot, wind in @rose.directions[direction] {
        run.outcome(slot) == @ledger.winds[wind].outcome
          and identical(run.fields(slot), @flows[direction][slot])
      }
  }
  // A wind whose direction has finished has all the samples of all its rounds, in both layouts.
  claim every i, place in @rose.places {
    if place.direction < @flows.size {
      @ledger.winds[i].outcome.has_samples(@setup.settings.rounds * @setup.schedule.samples)
    }
  }
  // Layouts that are the same stay the same, however chaotic their wakes are.
  claim if @setup.changes_nothing() and @state is :running(current) { current.is_mirrored() }
  claim if @setup.changes_nothing() {
    every wind in @ledger.winds { wind.outcome.existing == wind.outcome.proposed }
  }

// The run is in the site's own streets, and blows each of one direction's winds in its own slot.
spec fn is_run_of(run: Run, direction: Int, rose: Rose, setup: Setup) -> Bool {
  run.is_in(setup)
    and rose.directions.get(direction) is some(winds)
    and run.scales.size == winds.size
    and every slot, wind in winds { run.blows(rose.winds[wind], slot, setup.settings) }
}

export fn default_settings() -> Settings { Settings {} }

// Says what's wrong, in English.
export fn describe(problem: Problem) -> Text { "{problem}" }

export fn Study.new(site: Site, settings: Settings) -> Study fails Problem {
  // Only bad input, or a map that no grid can hold, is refused. A cramped seat never is.
  claim fails
    == (settings.check() fails _ or site.check() fails _ or Grid.new(site, settings) fails _)

  claim if succeeds { result.setup.schedule.samples == settings.samples }
  claim if succeeds {
    result.status() is :running and identical(result.rose.winds, site.winds)
  }

  claim if succeeds { result.setup.is_of(site, settings) }
  claim if succeeds and identical(site.existing, site.proposed) { result.setup.changes_nothing() }

  // Every one of the caller's buildings is sealed, in its own layout's walls.
  claim if succeeds {
    every building in site.existing.buildings {
      result.setup.existing.walls.seals(result.setup.grid.outline(building))
    }
  }

  claim if succeeds {
    every building in site.proposed.buildings {
      result.setup.proposed.walls.seals(result.setup.grid.outline(building))
    }
  }

  setup = Setup.new(site, settings)
  rose = Rose.new(site.winds)
  first = Run.new(setup, rose.winds_from(0))
  ledger = Ledger.new(site.winds, site.spots.size, settings.rounds)
  Study { setup, rose, ledger, flows: [], state: :running(first) }
}

// The steps that each direction takes in one round, which are the same for both layouts.
export fn Study.schedule(self) -> Schedule { @setup.schedule }

export fn Study.status(self) -> Status {
  match @state {
    :running(_) => :running
    :finished => :finished
    :unstable(instability) => :unstable(instability)
  }
}

// The share of the study's steps that have been taken, from 0 to 1.
export fn Study.progress(self) -> F64 {
  (round, steps) = match @state {
    :running(current) => (current.round, current.steps)
    :finished => (0, 0)
    :unstable(instability) => (instability.round, instability.step)
  }

  rounds = @setup.settings.rounds
  done = F64(@flows.size * rounds + round) + F64(steps) / F64(@setup.schedule.total_steps())
  done / F64(@rose.directions.size * rounds)
}

spec fn Study.steps_taken(self) -> Int {
  per_round = @setup.schedule.total_steps()
  in_this_run = if @state is :running(current) {
    current.round * per_round + current.steps
  } else {
    0
  }

  @flows.size * @setup.settings.rounds * per_round + in_this_run
}

// Takes up to so many steps in both layouts. The results don't depend on how the steps are divided
// among calls. A study that's finished or unstable stays as it is.
export fn Study.advance(edit self, steps: Int) -> Status {
  claim result == @status()
  claim (result is :unstable(_)) == (old @state is :unstable(_) or Air.step returned false)
  claim if old @state is not :running(_) { identical(self, old self) }
  claim identical(@setup, old @setup) and identical(@rose, old @rose)
  claim if result is :running { @steps_taken() == (old self).steps_taken() + max(steps, 0) }

  for done in 0..steps {
    invariant if @state is :running(_) { @steps_taken() == (old self).steps_taken() + done }

    if @state is not :running(_) { break }
    @step()
  }

  @status()
}

// Takes one step of the current run, and decides what the study does next.
fn Study.step(edit self) {
  claim (@state is :unstable(_)) == (old @state is :unstable(_) or Air.step returned false)
  claim identical(@setup, old @setup) and identical(@rose, old @rose)
  claim if @state is :running(_) { @steps_taken() == (old self).steps_taken() + 1 }

  // An instability names the wind, round, layout and step in which the air left the limits.
  claim if old @state is :running(before) {
    if before.unsound_layout() is some(stage) {
      @state is :unstable(found)
        and found == Instability {
          wind: @rose.directions[old @flows.size][0],
          stage,
          step: before.steps + 1,
          round: before.round,
        }
    } else {
      @state is not :unstable(_)
    }
  }

  :running(current) = edit @state else return
  current.step()
  winds = @rose.directions[@flows.size]
  if instability_in(current, winds) is some(found) {
    @state = :unstable(found)
  } else if current.is_round_over() {
    @ledger.record_round(current, winds)
    if current.has_next_round() {
      current.start_next_round()
    } else {
      @flows.push(current.all_fields())
      @runs = proof_only(@runs + [current])
      @state.start_direction(@flows.size, @rose, @setup)
    }
  }
}

// `winds` has the positions, in the site's list, of those that share the run.
fn instability_in(run: Run, winds: [Size]) -> Instability? {
  stage = try run.unstable
  Instability { wind: winds[0], stage, step: run.steps + 1, round: run.round }
}

// Begins a direction's run, or finishes the study if there are no more directions.
fn State.start_direction(edit self, direction: Size, rose: Rose, setup: Setup) {
  // This frees one run's air before the next one's is made.
  self = :finished
  if direction < rose.directions.size {
    self = :running(Run.new(setup, rose.winds_from(direction)))
  }
}

// Rates and ranks the spots. There's no rating of any kind unless every round finished stably.
export fn Study.report(self) -> Report fails NoResult {
  claim succeeds == (@status() is :finished)
  claim if @status() is :unstable(instability) { fails NoResult.unstable(instability) }
  claim if succeeds {
    result.samples == @setup.settings.rounds * @schedule().samples and result.is_even()
  }

  claim if succeeds { is_ranking(result.ranking, result.spots) }
  claim if succeeds {
    result.spots.size == @setup.spots.size and result.follows_from(@ledger.winds)
  }

  // A spot that has a change has one for each round, and they add up to it.
  claim if succeeds {
    every spot in result.spots {
      if spot.change is some(change) {
        spot.round_changes.size == @setup.settings.rounds
          and spot.round_changes.sum(part => part.gusty) == change.gusty
          and spot.round_changes.sum(part => part.excess) == change.excess
      } else {
        spot.round_changes.is_empty()
      }
    }
  }

  claim if succeeds {
    every spot in result.spots {
      is_verdict_on(spot.verdict, spot.round_changes, result.samples, @setup.settings.allowance)
    }
  }

  // A spot that's called worse is always ranked, and one that's called no worse never is.
  claim if succeeds {
    every i, spot in result.spots {
      if spot.verdict is some(found) and found.finding is not :unsure {
        result.ranking.has(i) == (found.finding is :worse)
      }
    }
  }

  claim if succeeds and @setup.changes_nothing() { result.ranking.is_empty() }

  // A spot is rated wherever it can be measured. Elsewhere the report gives the true reason.
  claim if succeeds {
    every i, spot in result.spots {
      spot.existing.agrees_with(@setup.existing.probes[i])
        and spot.proposed.agrees_with(@setup.proposed.probes[i])
    }
  }

  claim if succeeds {
    every i, spot in result.spots {
      identical(spot.existing_warning, @setup.existing.warnings[i])
        and identical(spot.proposed_warning, @setup.proposed.warnings[i])
    }
  }

  match @state {
    :running(_) => fail :unfinished
    :unstable(instability) => fail :unstable(instability)
    :finished => {
      report = Report.new(@ledger, @setup)

      // Each wind's tallies come from its direction's run, which has a meter at each probe's cells.
      prove every i, wind in @ledger.winds {
        @runs[@rose.places[i].direction].outcome(@rose.places[i].slot) == wind.outcome
      }

      prove every wind in @ledger.winds {
        every i in 0..@setup.spots.size {
          (wind.tally(:existing, i) is none) == (@setup.existing.probes[i].cells() is none)
            and (wind.tally(:proposed, i) is none) == (@setup.proposed.probes[i].cells() is none)
        }
      }

      proof if @setup.changes_nothing() { rating.no_change_no_ranking(report, @ledger.winds) }
      report
    }
  }
}

// Returns the flow in both layouts, for a wind whose direction has finished every round. `wind` is
// a position in the site's list. The directions before an unstable one keep their fields.
export fn Study.fields(self, wind: Int) -> Fields fails NoResult {
  claim succeeds == (0 <= wind < @rose.winds.size and @rose.places[wind].direction < @flows.size)
  claim if succeeds {
    identical(result, @flows[@rose.places[wind].direction][@rose.places[wind].slot])
  }

  place = @rose.places.get(wind) else fail :no_such_wind
  if @flows.get(place.direction) is some(fields) { return fields[place.slot] }
  if @state is :unstable(instability) { fail :unstable(instability) }
  fail :unfinished
}
