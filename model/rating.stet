// Rates each spot over all of the winds, and ranks those that the proposal makes worse.

part rating_rules

import ./comfort { SampleCount, Tally }
import ./gaps { Warning }
import ./site { Stage }
import ./street { Probe, Street }
import ./totals { Change, Outcome, WindTotals, add_up, excess_total, gusty_total }
import ./verdict { Verdict, is_verdict_on, verdict_on }

// One spot in one layout, over a year.
pub data Comfort {
  // The hours a year for which the air is over the spot's limit.
  gusty_hours: F64,
  // The fastest sample in any wind of more than 0 hours, in meters a second, or 0 if there's none.
  peak_speed: F64,
  // What was counted in each wind.
  winds: List<Tally>,
}

// A spot has no rating where a building stands on it, or where it's in too narrow a place for the
// grid to measure. A smaller `cell_size` cures the second.
pub type Rating = rated(Comfort) | indoors | too_narrow

pub data SpotRating {
  existing: Rating,
  proposed: Rating,
  // An outdoor spot has one of these in each layout where it's near a narrow gap.
  existing_warning: Warning?,
  proposed_warning: Warning?,
  // This is none unless the spot is rated in both layouts.
  change: Change?,
  // For a spot that worsens, the wind that adds the most to it.
  worst_wind: Size?,
  // For each round, the year's change had only that round been run. So each is of the schedule's
  // samples, and they add up to `change`. This is empty unless the spot is rated in both layouts.
  round_changes: List<Change>,
  // How sure the change is. This is none unless there are five or more of those rounds.
  verdict: Verdict?,
}

pub data Report {
  // The number of samples behind every tally, in both layouts. It's the total of all the rounds.
  samples: SampleCount,
  // These are in the site's order.
  spots: List<SpotRating>,
  // The positions in `spots` of those that worsen, worst first.
  ranking: List<Size>,
}

pub fn Report.new(
  winds: [WindTotals],
  round_changes: [List<Change>],
  existing: Street,
  proposed: Street,
  samples: SampleCount,
  allowance: Size,
) -> Report {
  claim result.samples == samples and result.spots.size == existing.probes.size
  claim every i, spot in result.spots { spot.is_placed_as(existing, proposed, i) }
  claim if all_have_samples(winds, samples) { result.is_even() }
  claim is_ranking(result.ranking, result.spots)
  claim result.follows_from(winds)
  claim every i, spot in result.spots { spot.has_rounds(round_changes[i], samples, allowance) }

  spots = List.filled_by(
    existing.probes.size,
    spot => rate(winds, round_changes[spot], existing, proposed, spot, samples, allowance),
  )
  Report { samples, ranking: rank(spots), spots }
}

fn rate(
  winds: [WindTotals],
  round_changes: [Change],
  existing: Street,
  proposed: Street,
  spot: Size,
  samples: SampleCount,
  allowance: Size,
) -> SpotRating {
  claim if all_have_samples(winds, samples) {
    has_samples(result.existing, samples) and has_samples(result.proposed, samples)
  }

  claim result.is_placed_as(existing, proposed, spot)
  claim is_year_of(result.existing, winds, :existing, spot, samples)
  claim is_year_of(result.proposed, winds, :proposed, spot, samples)
  claim result.has_change_of(winds, spot)
  claim result.has_worst_wind_of(winds, spot)
  claim result.has_rounds(round_changes, samples, allowance)

  rating = SpotRating {
    existing: rating_of(winds, :existing, spot, existing.probes[spot], samples),
    proposed: rating_of(winds, :proposed, spot, proposed.probes[spot], samples),
    existing_warning: existing.warnings[spot],
    proposed_warning: proposed.warnings[spot],
    change: none,
    worst_wind: none,
    round_changes: [],
    verdict: none,
  }

  (:rated(before), :rated(after)) = (rating.existing, rating.proposed) else return rating
  changes =
    List.filled_by(winds.size, i => Change.between(before.winds[i], after.winds[i], winds[i].hours))

  proof changes_add_up(changes, winds, spot)
  change = Change {
    gusty: changes.sum(part => part.gusty),
    excess: changes.sum(part => part.excess),
  }

  worst_wind = if change.gusty > 0 {
    changes.find_max_by(part => part.gusty)
  } else if change.excess > 0 {
    changes.find_max_by(part => part.excess)
  } else {
    none
  }

  SpotRating {
    ..rating,
    change,
    worst_wind,
    round_changes,
    verdict: verdict_on(round_changes, samples, allowance),
  }
}

// A spot has a tally for every wind, or else it has none, and its probe says why.
fn rating_of(
  winds: [WindTotals],
  stage: Stage,
  spot: Size,
  probe: Probe,
  samples: SampleCount,
) -> Rating {
  claim is_year_of(result, winds, stage, spot, samples) and result.has_reason_of(probe)

  unrated: Rating = if probe is :indoors { :indoors } else { :too_narrow }
  if winds.is_empty() { return unrated }

  var tallies = List<Tally>(), gusty = 0, peak = 0
  for done, wind in winds {
    invariant tallies.size == done
      and every i in 0..done { winds[i].tally(stage, spot) == tallies[i] }
    invariant gusty == gusty_total(winds[..done], stage, spot)
    invariant every other in winds[..done] {
      if other.hours > 0 { other.peak(stage, spot) <= peak }
    }

    invariant (peak == 0 and every other in winds[..done] { other.hours <= 0 })
      or any other in winds[..done] { other.hours > 0 and other.peak(stage, spot) == peak }

    Outcome { existing, proposed } = wind.outcome
    tally = (if stage is :existing { existing[spot] } else { proposed[spot] }) else return unrated
    tallies.push(tally)
    gusty += wind.hours * tally.gusty
    if wind.hours > 0 { peak = max(peak, tally.peak) }
  }

  :rated(Comfort {
    gusty_hours: F64(gusty) / F64(samples),
    peak_speed: F64(peak) / 1000.0,
    winds: tallies,
  })
}

fn rank(spots: [SpotRating]) -> List<Size> {
  claim is_ranking(result, spots)

  var ranking = List<Size>()
  for index, spot in spots {
    invariant every i in 0..ranking.size {
      every j in i + 1..ranking.size { ranking[i] < ranking[j] }
    }

    if spot.change is some(change) and (change.gusty > 0 or change.excess > 0) {
      ranking.push(index)
    }
  }

  // The sort is stable, so spots that tie stay in the site's order.
  ranking.sort_by(index => {
    change = spots[index].change else panic("a spot that worsens has a change")
    (-change.gusty, -change.excess)
  })

  ranking
}
