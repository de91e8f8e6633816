// Rates each spot over all of the winds, and ranks those that the proposal makes worse.

part rating_rules

import ./comfort { SampleCount, Tally }
import ./gaps { Warning }
import ./ledger { Ledger }
import ./setup { Setup }
import ./site { Stage }
import ./street { Probe, Street }
import ./totals { Change, Outcome, WindTotals, add_up, excess_total, gusty_total }
import ./verdict { Verdict, is_verdict_on, verdict_on }

// One spot in one layout, over a year.
pub data Comfort {
  // The hours a year for which the air is over the spot's limit.
  gusty_hours: F64,
  // The fastest sample in any wind of more than 0 hours, in meters a second, or 0 if there's none.
  peak_speed: F64,
  // What was counted in each wind.
  winds: List<Tally>,
}

// A spot has no rating where a building stands on it, or where it's in too narrow a place for the
// grid to measure. A smaller `cell_size` cures the second.
pub type Rating = rated(Comfort) | indoors | too_narrow

pub data SpotRating {
  existing: Rating,
  proposed: Rating,
  // An outdoor spot has one of these in each layout where it's near a narrow gap.
  existing_warning: Warning?,
  proposed_warning: Warning?,
  // This is none unless the spot is rated in both layouts.
  change: Change?,
  // For a spot that worsens, the wind that adds the most to it.
  worst_wind: Size?,
  // For each round, the year's change had only that round been run. So each is of the schedule's
  // samples, and they add up to `change`. This is empty unless the spot is rated in both layouts.
  round_changes: List<Change>,
  // How sure the change is. This is none unless there are five or more of those rounds.
  verdict: Verdict?,
}

pub data Report {
  // The number of samples behind every tally, in both layouts. It's the total of all the rounds.
  samples: SampleCount,
  // These are in the site's order.
  spots: List<SpotRating>,
  // The positions in `spots` of those that worsen, worst first.
  ranking: List<Size>,
}

pub fn Report.new(ledger: Ledger, setup: Setup) -> Report {
  claim result.samples == setup.total_samples() and result.spots.size == setup.existing.probes.size
  claim every i, spot in result.spots { spot.is_placed_as(setup.existing, setup.proposed, i) }
  claim if all_have_samples(ledger.winds, result.samples) { result.is_even() }
  claim is_ranking(result.ranking, result.spots)
  claim result.follows_from(ledger.winds)
  claim every i, spot in result.spots {
    spot.has_rounds(ledger.round_changes[i], result.samples, setup.settings.allowance)
  }

  spots = List.filled_by(setup.existing.probes.size, spot => rate(spot, ledger, setup))
  Report { samples: setup.total_samples(), ranking: rank(spots), spots }
}

fn rate(spot: Size, ledger: Ledger, setup: Setup) -> SpotRating {
  require spot < ledger.round_changes.size
  spec count = setup.total_samples()

  claim if all_have_samples(ledger.winds, count) {
    has_samples(result.existing, count) and has_samples(result.proposed, count)
  }

  claim result.is_placed_as(setup.existing, setup.proposed, spot)
  claim is_year_of(result.existing, ledger.winds, :existing, spot, count)
  claim is_year_of(result.proposed, ledger.winds, :proposed, spot, count)
  claim result.has_change_of(ledger.winds, spot)
  claim result.has_worst_wind_of(ledger.winds, spot)
  claim result.has_rounds(ledger.round_changes[spot], count, setup.settings.allowance)

  samples = setup.total_samples()
  existing = rating_of(ledger.winds, :existing, spot, setup.existing.probes[spot], samples)
  proposed = rating_of(ledger.winds, :proposed, spot, setup.proposed.probes[spot], samples)
  by_wind = changes_by_wind(existing, proposed, ledger.winds)
  proof if by_wind is some(changes) { changes_add_up(changes, ledger.winds, spot) }

  round_changes: List<Change> = if by_wind is none { [] } else { ledger.round_changes[spot] }
  verdict = verdict_on(round_changes, samples, setup.settings.allowance)
  SpotRating {
    existing,
    proposed,
    existing_warning: setup.existing.warnings[spot],
    proposed_warning: setup.proposed.warnings[spot],
    change: by_wind.map(changes => sum_of(changes)),
    worst_wind: if by_wind is some(changes) { worst_of(changes) } else { none },
    round_changes,
    verdict,
  }
}

// What each wind adds to a spot's year. This is none unless the spot is rated in both layouts.
fn changes_by_wind(existing: Rating, proposed: Rating, winds: [WindTotals]) -> List<Change>? {
  (:rated(before), :rated(after)) = (existing, proposed) else return none
  List.filled_by(winds.size, i => Change.between(before.winds[i], after.winds[i], winds[i].hours))
}

fn sum_of(changes: [Change]) -> Change {
  Change { gusty: changes.sum(part => part.gusty), excess: changes.sum(part => part.excess) }
}

// Returns the position of the change that adds the most to a rise in gusty hours, or else to a rise
// in excess. It's none if neither rises.
fn worst_of(changes: [Change]) -> Size? {
  total = sum_of(changes)
  if total.gusty > 0 {
    changes.find_max_by(part => part.gusty)
  } else if total.excess > 0 {
    changes.find_max_by(part => part.excess)
  } else {
    none
  }
}

// A spot has a tally for every wind, or else it has none, and its probe says why.
fn rating_of(
  winds: [WindTotals],
  stage: Stage,
  spot: Size,
  probe: Probe,
  samples: SampleCount,
) -> Rating {
  claim is_year_of(result, winds, stage, spot, samples) and result.has_reason_of(probe)

  unrated: Rating = if probe is :indoors { :indoors } else { :too_narrow }
  if winds.is_empty() { return unrated }

  var tallies = List<Tally>(), gusty = 0, peak = 0
  for done, wind in winds {
    invariant tallies.size == done
      and every i in 0..done { winds[i].tally(stage, spot) == tallies[i] }
    invariant gusty == gusty_total(winds[..done], stage, spot)
    invariant every other in winds[..done] {
      if other.hours > 0 { other.peak(stage, spot) <= peak }
    }

    invariant (peak == 0 and every other in winds[..done] { other.hours <= 0 })
      or any other in winds[..done] { other.hours > 0 and other.peak(stage, spot) == peak }

    Outcome { existing, proposed } = wind.outcome
    tally = (if stage is :existing { existing[spot] } else { proposed[spot] }) else return unrated
    tallies.push(tally)
    gusty += wind.hours * tally.gusty
    if wind.hours > 0 { peak = max(peak, tally.peak) }
  }

  :rated(Comfort {
    gusty_hours: F64(gusty) / F64(samples),
    peak_speed: F64(peak) / 1000.0,
    winds: tallies,
  })
}

fn rank(spots: [SpotRating]) -> List<Size> {
  claim is_ranking(result, spots)

  var ranking = List<Size>()
  for index, spot in spots {
    invariant every i in 0..ranking.size {
      every j in i + 1..ranking.size { ranking[i] < ranking[j] }
    }

    if spot.change is some(change) and (change.gusty > 0 or change.excess > 0) {
      ranking.push(index)
    }
  }

  // The sort is stable, so spots that tie stay in the site's order.
  ranking.sort_by(index => {
    change = spots[index].change else panic("a spot that worsens has a change")
    (-change.gusty, -change.excess)
  })

  ranking
}
