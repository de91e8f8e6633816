// What a report has to say, given the tallies. None of this is built into the library.

part of rating

pub spec fn all_have_samples(winds: [WindTotals], samples: Int) -> Bool {
  every wind in winds { wind.outcome.has_samples(samples) }
}

spec fn has_samples(rating: Rating, samples: Int) -> Bool {
  if rating is :rated(year) {
    every tally in year.winds { tally.samples == samples }
  } else {
    true
  }
}

// Every tally in the report, in either layout, is of the same number of samples.
pub spec fn Report.is_even(self) -> Bool {
  every spot in @spots {
    has_samples(spot.existing, @samples) and has_samples(spot.proposed, @samples)
  }
}

// A spot worsens if it's gusty more often, or its gusts are further over the limit. Without the
// second test, a seat that's always gusty could never get worse.
spec fn worsens(spot: SpotRating) -> Bool {
  spot.change is some(change) and (change.gusty > 0 or change.excess > 0)
}

spec fn is_at_least_as_bad(first: SpotRating, second: SpotRating) -> Bool {
  first.change is some(a)
    and second.change is some(b)
    and (a.gusty > b.gusty or (a.gusty == b.gusty and a.excess >= b.excess))
}

// The ranking has each spot that worsens exactly once, worst first, and has nothing else. Spots
// that tie are in the site's order.
pub spec fn is_ranking(ranking: [Size], spots: [SpotRating]) -> Bool {
  (every index in ranking { index < spots.size })
    and (every index, spot in spots { ranking.has(index) == worsens(spot) })
    and (every i in 0..ranking.size {
      every j in i + 1..ranking.size {
        ranking[i] != ranking[j]
          and is_at_least_as_bad(spots[ranking[i]], spots[ranking[j]])
          and (spots[ranking[i]].change != spots[ranking[j]].change or ranking[i] < ranking[j])
      }
    })
}

// A spot is rated if every wind measured it, and each wind then counts for its own hours.
spec fn is_year_of(
  rating: Rating,
  winds: [WindTotals],
  stage: Stage,
  spot: Int,
  samples: SampleCount,
) -> Bool {
  if rating is :rated(year) {
    year.winds.size == winds.size
      and (every i, wind in winds { wind.tally(stage, spot) == year.winds[i] })
      and is_ratio(year.gusty_hours, gusty_total(winds, stage, spot), samples)
      and is_peak_of(year.peak_speed, winds, stage, spot)
  } else {
    winds.size == 0 or any wind in winds { wind.tally(stage, spot) is none }
  }
}

// The year's peak is the fastest sample of the winds that blow, or 0 if none does.
spec fn is_peak_of(peak_speed: F64, winds: [WindTotals], stage: Stage, spot: Int) -> Bool {
  if every wind in winds { wind.hours <= 0 } { return is_ratio(peak_speed, 0, 1000) }

  any highest in winds {
    highest.hours > 0
      and is_ratio(peak_speed, highest.peak(stage, spot), 1000)
      and every other in winds {
        if other.hours > 0 { other.peak(stage, spot) <= highest.peak(stage, spot) }
      }
  }
}

spec fn is_ratio(ratio: F64, count: Int, per: SampleCount) -> Bool {
  Int.min_value() <= count <= Int.max_value() and identical(ratio, F64(count) / F64(per))
}

// The change is the proposed layout's year less the existing one's.
spec fn SpotRating.has_change_of(self, winds: [WindTotals], spot: Int) -> Bool {
  if @change is some(change) {
    @existing is :rated(_)
      and @proposed is :rated(_)
      and change.gusty == gusty_total(winds, :proposed, spot) - gusty_total(winds, :existing, spot)
      and change.excess
        == excess_total(winds, :proposed, spot) - excess_total(winds, :existing, spot)
  } else {
    @existing is not :rated(_) or @proposed is not :rated(_)
  }
}

// Just the spots that have a change have one for each round, and any verdict comes from those.
pub spec fn SpotRating.has_rounds(
  self,
  round_changes: [Change],
  samples: Int,
  allowance: Int,
) -> Bool {
  (if @change is none { @round_changes.is_empty() } else { @round_changes == round_changes })
    and is_verdict_on(@verdict, @round_changes, samples, allowance)
}

// No wind adds more gusty hours than the worst one, or more excess if those hours didn't rise.
spec fn SpotRating.has_worst_wind_of(self, winds: [WindTotals], spot: Int) -> Bool {
  if @worst_wind is some(worst) and @change is some(change) {
    worsens(self) and worst < winds.size and every other in winds {
      if change.gusty > 0 {
        other.added_gusty(spot) <= winds[worst].added_gusty(spot)
      } else {
        other.added_excess(spot) <= winds[worst].added_excess(spot)
      }
    }
  } else {
    @worst_wind is none and not worsens(self)
  }
}

// A spot that has no rating is called indoors if a building stands on it, and only then.
spec fn Rating.has_reason_of(self, probe: Probe) -> Bool {
  self is :rated(_) or (self is :indoors) == (probe is :indoors)
}

// What's said of the spot's place in each layout comes from that layout's own street.
spec fn SpotRating.is_placed_as(self, existing: Street, proposed: Street, spot: Int) -> Bool {
  existing.probes.get(spot) is some(before)
    and proposed.probes.get(spot) is some(after)
    and @existing.has_reason_of(before)
    and @proposed.has_reason_of(after)
    and identical(existing.warnings.get(spot), some(@existing_warning))
    and identical(proposed.warnings.get(spot), some(@proposed_warning))
}

pub spec fn Rating.agrees_with(self, probe: Probe) -> Bool {
  match probe {
    :in_cells(_) => self is :rated(_)
    :indoors => self is :indoors
    :too_narrow => self is :too_narrow
  }
}

// Every number in the report comes from these tallies and hours.
pub spec fn Report.follows_from(self, winds: [WindTotals]) -> Bool {
  every spot, rating in @spots {
    is_year_of(rating.existing, winds, :existing, spot, @samples)
      and is_year_of(rating.proposed, winds, :proposed, spot, @samples)
      and rating.has_change_of(winds, spot)
      and rating.has_worst_wind_of(winds, spot)
  }
}

proof fn changes_add_up(changes: [Change], winds: [WindTotals], spot: Int) {
  require changes.size == winds.size
  require every i, wind in winds {
    changes[i].gusty == wind.added_gusty(spot) and changes[i].excess == wind.added_excess(spot)
  }

  claim add_up(changes, winds, spot)
}

// A planner is never sent to a seat that's no worse in any wind.
pub proof fn no_false_alarm(report: Report, winds: [WindTotals], spot: Size) {
  require report.follows_from(winds), is_ranking(report.ranking, report.spots)
  require every wind in winds { wind.is_ordered(spot, :proposed, :existing) }
  claim not report.ranking.has(spot)

  prove gusty_total(winds, :proposed, spot) <= gusty_total(winds, :existing, spot)
  prove excess_total(winds, :proposed, spot) <= excess_total(winds, :existing, spot)
}

// A seat that's gustier in a wind that does blow, and calmer in none, is never missed.
pub proof fn no_missed_seat(report: Report, winds: [WindTotals], spot: Size, gustier: Size) {
  require report.follows_from(winds), is_ranking(report.ranking, report.spots)
  require spot < report.spots.size, gustier < winds.size, winds[gustier].hours > 0
  require every wind in winds { wind.is_ordered(spot, :existing, :proposed) }
  require not winds[gustier].is_ordered(spot, :proposed, :existing)
  claim report.ranking.has(spot)

  prove gusty_total(winds, :proposed, spot) > gusty_total(winds, :existing, spot)
    or excess_total(winds, :proposed, spot) > excess_total(winds, :existing, spot)
}

// If both layouts measured the same in every wind, no spot is ranked.
pub proof fn no_change_no_ranking(report: Report, winds: [WindTotals]) {
  require report.follows_from(winds), is_ranking(report.ranking, report.spots)
  require every wind in winds { wind.outcome.existing == wind.outcome.proposed }
  claim report.ranking.is_empty()

  if report.ranking.first() is some(spot) {
    prove gusty_total(winds, :proposed, spot) == gusty_total(winds, :existing, spot)
    prove excess_total(winds, :proposed, spot) == excess_total(winds, :existing, spot)
  }
}
