// What one wind has measured at each spot, and the change that it adds to the spot's year.

import ./comfort { Tally }
import ./site { Stage }

// What a run measured at each spot, in one wind. A spot without a meter has no tally.
pub data Outcome { existing: List<Tally?>, proposed: List<Tally?> }

pub spec fn Outcome.has_samples(self, samples: Int) -> Bool {
  (every entry in @existing {
    if entry is some(tally) { tally.samples == samples }
  })
    and (every entry in @proposed {
      if entry is some(tally) { tally.samples == samples }
    })
}

// One wind's tallies, over the rounds that it has had so far, and how many hours a year it blows.
pub data WindTotals { hours: Int, outcome: Outcome }

// The proposed layout's tallies less the existing one's, each multiplied by its wind's hours.
// Divide `gusty` by the number of samples behind it to get hours a year.
pub data Change { gusty: Int, excess: Int }

pub fn Change.between(existing: Tally, proposed: Tally, hours: Int) -> Change {
  Change {
    gusty: hours * (proposed.gusty - existing.gusty),
    excess: hours * (proposed.excess - existing.excess),
  }
}

// What one wind adds to a spot's year. Where there's no tally, nothing has been counted.
pub fn WindTotals.change_at(self, spot: Size) -> Change {
  claim result.gusty == @added_gusty(spot) and result.excess == @added_excess(spot)

  Change.between(counted(@outcome.existing, spot), counted(@outcome.proposed, spot), @hours)
}

fn counted(tallies: [Tally?], spot: Size) -> Tally {
  if tallies.get(spot) is some(some(tally)) { tally } else { Tally {} }
}

pub spec fn WindTotals.tally(self, stage: Stage, spot: Int) -> Tally? {
  try match stage {
    :existing => @outcome.existing.get(spot)
    :proposed => @outcome.proposed.get(spot)
  }
}

pub spec fn WindTotals.gusty(self, stage: Stage, spot: Int) -> Int {
  if @tally(stage, spot) is some(tally) { @hours * tally.gusty } else { 0 }
}

pub spec fn WindTotals.excess(self, stage: Stage, spot: Int) -> Int {
  if @tally(stage, spot) is some(tally) { @hours * tally.excess } else { 0 }
}

pub spec fn WindTotals.peak(self, stage: Stage, spot: Int) -> Int {
  if @tally(stage, spot) is some(tally) { tally.peak } else { 0 }
}

pub spec fn WindTotals.added_gusty(self, spot: Int) -> Int {
  @gusty(:proposed, spot) - @gusty(:existing, spot)
}

pub spec fn WindTotals.added_excess(self, spot: Int) -> Int {
  @excess(:proposed, spot) - @excess(:existing, spot)
}

pub spec fn gusty_total(winds: [WindTotals], stage: Stage, spot: Int) -> Int {
  winds.sum(wind => wind.gusty(stage, spot))
}

pub spec fn excess_total(winds: [WindTotals], stage: Stage, spot: Int) -> Int {
  winds.sum(wind => wind.excess(stage, spot))
}

// These parts make up the whole of a spot's change over the year.
pub spec fn add_up(parts: [Change], winds: [WindTotals], spot: Int) -> Bool {
  parts.sum(part => part.gusty)
      == gusty_total(winds, :proposed, spot) - gusty_total(winds, :existing, spot)
    and parts.sum(part => part.excess)
      == excess_total(winds, :proposed, spot) - excess_total(winds, :existing, spot)
}

// The spot is outdoors in both layouts, and neither of this wind's counts is higher in `lower`.
pub spec fn WindTotals.is_ordered(self, spot: Int, lower: Stage, higher: Stage) -> Bool {
  @hours >= 0
    and @tally(lower, spot) is some(low)
    and @tally(higher, spot) is some(high)
    and low.gusty <= high.gusty
    and low.excess <= high.excess
}
