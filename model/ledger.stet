// Keeps what the finished rounds have measured.

import ./run { Run }
import ./site { Wind }
import ./totals { Change, Outcome, WindTotals, add_up }

// A round's own tallies aren't kept, since there would be winds times rounds times spots of them.
pub type Ledger {
  // For each wind, the total of its rounds so far. It has no tallies before the first.
  pub readonly winds: List<WindTotals>,
  // For each spot, each round's change, over the winds that have run that round.
  pub readonly round_changes: List<List<Change>>,
}
  claim every spot, rounds in @round_changes { add_up(rounds, @winds, spot) }

pub fn Ledger.new(winds: [Wind], spots: Size, rounds: Size) -> Ledger {
  claim result.has_shape_of(winds, spots, rounds)
  claim every wind in result.winds {
    wind.outcome.existing.is_empty() and wind.outcome.proposed.is_empty()
  }

  nothing = Outcome { existing: [], proposed: [] }
  Ledger {
    winds: winds.map(wind => WindTotals { hours: wind.hours, outcome: nothing }),
    round_changes: List.filled(spots, List.filled(rounds, Change { gusty: 0, excess: 0 })),
  }
}

// Each wind counts for its own hours, and each spot has a change for each round.
pub spec fn Ledger.has_shape_of(self, winds: [Wind], spots: Int, rounds: Int) -> Bool {
  @winds.size == winds.size
    and (every i, wind in @winds { wind.hours == winds[i].hours })
    and @round_changes.size == spots
    and every changes in @round_changes { changes.size == rounds }
}

// Records the round that a run has just ended. `sharing` has the position of each slot's wind.
pub fn Ledger.record_round(edit self, run: Run, sharing: [Size]) {
  proved require every slot, wind in sharing { not sharing[..slot].has(wind) }
  claim @has_recorded(run, sharing, old self)

  for slot, wind in sharing {
    total = run.outcome(slot) else panic("the round is over")
    @record(wind, run.round, total)
  }
}

// Each of these winds has the tallies of its own slot, and no other wind has been touched.
spec fn Ledger.has_recorded(self, run: Run, sharing: [Size], before: Ledger) -> Bool {
  @winds.size == before.winds.size
    and (every slot, wind in sharing {
      wind < @winds.size and run.outcome(slot) == @winds[wind].outcome
    })
    and (every i, wind in before.winds {
      @winds[i].hours == wind.hours and (sharing.has(i) or @winds[i] == wind)
    })
    and @round_changes.size == before.round_changes.size
    and every spot, changes in @round_changes { changes.size == before.round_changes[spot].size }
}

// `total` is a wind's tallies up to the end of this round. Whatever they've gained since the wind
// was last recorded belongs to this round.
pub fn Ledger.record(edit self, wind: Size, round: Size, take total: Outcome) {
  claim @winds
    == (old @winds).with_item_at(wind, WindTotals { hours: old @winds[wind].hours, outcome: total })

  // The changes still add up, and no other round's has moved, so this one's is right.
  claim @round_changes.size == old @round_changes.size and every spot, changes in @round_changes {
    changes.size == (old @round_changes)[spot].size and every other, change in changes {
      other == round or change == (old @round_changes)[spot][other]
    }
  }

  next = WindTotals { hours: @winds[wind].hours, outcome: total }
  for spot, edit changes in @round_changes {
    (before, after) = (@winds[wind].change_at(spot), next.change_at(spot))
    changes[round].gusty += after.gusty - before.gusty
    changes[round].excess += after.excess - before.excess
  }

  @winds[wind] = next
}
