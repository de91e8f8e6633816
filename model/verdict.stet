// Says whether a spot's change stands out from the chance differences between its rounds.

import ./comfort { SampleCount }
import ./rating { Change }

// With fewer rounds than this, their spread says too little about chance.
const min_rounds = 5

// A spot is `worse` if its rise in gusty hours or in excess is more than that rise's uncertainty.
// It's `no_worse` if, for both, the rise plus its uncertainty is at most 0.
pub type Finding = worse | no_worse | unsure

pub data Verdict {
  finding: Finding,
  // The mean of the rounds' changes in gusty hours a year. It can be 0 or less for a spot that's
  // worse by its excess alone.
  rise: F64,
  // Three standard errors of that mean, in hours a year.
  uncertainty: F64,
}

// n² times the sum of the squared differences from the mean, which makes it a whole number.
spec fn scatter_of(changes: [Int]) -> Int {
  changes.sum(x => (changes.size * x - changes.sum()) * (changes.size * x - changes.sum()))
}

// The rise squared, less its uncertainty squared, all multiplied by n³(n - 1).
spec fn lead_of(changes: [Int]) -> Int {
  changes.sum() * changes.sum() * changes.size * (changes.size - 1) - 9 * scatter_of(changes)
}

// The rise is more than its uncertainty.
spec fn surely_rises(changes: [Int]) -> Bool { changes.sum() > 0 and lead_of(changes) > 0 }

// The rise plus its uncertainty is at most 0.
spec fn surely_does_not_rise(changes: [Int]) -> Bool {
  changes.sum() <= 0 and lead_of(changes) >= 0
}

// There's a verdict from five rounds on, and its finding goes by both measures.
pub spec fn is_verdict_on(verdict: Verdict?, rounds: [Change]) -> Bool {
  found = verdict else return rounds.size < 5
  (gusty, excess) = (rounds.map(round => round.gusty), rounds.map(round => round.excess))
  rounds.size >= 5
    and (found.finding is :worse) == (surely_rises(gusty) or surely_rises(excess))
    and (found.finding is :no_worse)
      == (surely_does_not_rise(gusty) and surely_does_not_rise(excess))
}

// `samples` is the total of all the rounds.
pub fn verdict_on(rounds: [Change], samples: SampleCount) -> Verdict? {
  claim is_verdict_on(result, rounds)

  if rounds.size < min_rounds { return none }

  gusty = Measure.new(rounds.map(round => round.gusty))
  excess = Measure.new(rounds.map(round => round.excess))
  finding: Finding = match (gusty.finding(), excess.finding()) {
    (:worse, _) | (_, :worse) => :worse
    (:no_worse, :no_worse) => :no_worse
    else => :unsure
  }

  Verdict {
    finding,
    rise: F64(gusty.total) / F64(samples),
    uncertainty: (F64(9 * gusty.spread) / F64(rounds.size - 1)).sqrt() / F64(samples),
  }
}

// One measure's changes, in whole numbers so that rounding can't decide a tie. The rise is
// total / n, and its uncertainty is sqrt(9 × spread / (n - 1)) / n. A total is under 2^57.
data Measure { rounds: Size, total: i128, spread: i128 }

fn Measure.new(changes: [Int]) -> Measure {
  total = i128(changes.sum())
  squares = changes.sum(x => i128(x) * x)
  Measure { rounds: changes.size, total, spread: changes.size * squares - total * total }
}

fn Measure.finding(self) -> Finding {
  lead = @total * @total * (@rounds - 1) - 9 * @spread
  if @total > 0 and lead > 0 {
    :worse
  } else if @total <= 0 and lead >= 0 {
    :no_worse
  } else {
    :unsure
  }
}
