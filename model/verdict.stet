// Says whether a spot's change stands out from the chance differences between its rounds.

import ./comfort { SampleCount }
import ./rating { Change }

// With fewer rounds than this, their spread says too little about chance.
const min_rounds = 5

// A spot is `worse` if its rise in gusty hours or in excess is more than that rise's uncertainty.
// It's `no_worse` if, for both, the rise plus its uncertainty is at most 0.
pub type Finding = worse | no_worse | unsure

pub data Verdict {
  finding: Finding,
  // The mean of the rounds' changes in gusty hours a year. It can be 0 or less for a spot that's
  // worse by its excess alone.
  rise: F64,
  // Three standard errors of that mean, in hours a year.
  uncertainty: F64,
}

// n² times the sum of the squared differences from the mean, which makes it a whole number.
spec fn scatter_of(changes: [Int]) -> Int {
  changes.sum(x => (changes.size * x - changes.sum()) * (changes.size * x - changes.sum()))
}

// The rise squared, less its uncertainty squared, all multiplied by n³(n - 1).
spec fn lead_of(changes: [Int]) -> Int {
  opaque
  changes.sum() * changes.sum() * changes.size * (changes.size - 1) - 9 * scatter_of(changes)
}

// The rise is more than its uncertainty.
spec fn surely_rises(changes: [Int]) -> Bool { changes.sum() > 0 and lead_of(changes) > 0 }

// The rise plus its uncertainty is at most 0.
spec fn surely_does_not_rise(changes: [Int]) -> Bool {
  changes.sum() <= 0 and lead_of(changes) >= 0
}

// There's a verdict from five rounds on, and its finding goes by both measures.
pub spec fn is_verdict_on(verdict: Verdict?, rounds: [Change]) -> Bool {
  found = verdict else return rounds.size < 5
  (gusty, excess) = (rounds.map(round => round.gusty), rounds.map(round => round.excess))
  rounds.size >= 5
    and (found.finding is :worse) == (surely_rises(gusty) or surely_rises(excess))
    and (found.finding is :no_worse)
      == (surely_does_not_rise(gusty) and surely_does_not_rise(excess))
}

// `samples` is the total of all the rounds.
pub fn verdict_on(rounds: [Change], samples: SampleCount) -> Verdict? {
  claim is_verdict_on(result, rounds)

  if rounds.size < min_rounds { return none }

  gusty = rounds.map(round => round.gusty)
  excess = rounds.map(round => round.excess)
  finding: Finding = match (finding_in(gusty), finding_in(excess)) {
    (:worse, _) | (_, :worse) => :worse
    (:no_worse, :no_worse) => :no_worse
    else => :unsure
  }

  Verdict {
    finding,
    rise: F64(gusty.sum()) / F64(samples),
    uncertainty: (F64(9 * spread_of(gusty)) / F64(rounds.size - 1)).sqrt() / F64(samples),
  }
}

// The rise is total / n, and its uncertainty is sqrt(9 × spread / (n - 1)) / n. Their squares are
// compared in whole numbers, so that rounding can't decide a tie. A total is under 2^57.
fn finding_in(changes: [Int]) -> Finding {
  require changes.size > 0
  claim (result is :worse) == surely_rises(changes)
  claim (result is :no_worse) == surely_does_not_rise(changes)

  total = i128(changes.sum())
  lead = total * total * (changes.size - 1) - 9 * spread_of(changes)
  prove lead_of(changes) == changes.size * lead
  if total > 0 and lead > 0 { return :worse }
  if total <= 0 and lead >= 0 { :no_worse } else { :unsure }
}

// n times the sum of the squared differences from the mean.
fn spread_of(changes: [Int]) -> i128 {
  claim changes.size * result == scatter_of(changes)

  total = i128(changes.sum())
  proof squares_expand(changes, changes.size, changes.sum())
  changes.size * changes.sum(x => i128(x) * x) - total * total
}

proof fn squares_expand(changes: [Int], n: Int, total: Int) {
  claim changes.sum(x => (n * x - total) * (n * x - total))
    == n * n * changes.sum(x => x * x)
      - 2 * n * total * changes.sum()
      + changes.size * total * total
}
