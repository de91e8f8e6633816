// Says whether a spot's change stands out from the chance differences between its rounds.

import ./comfort { SampleCount }
import ./totals { Change }

// With fewer rounds than this, their spread says too little about chance.
const min_rounds = 5

// Excess is counted in millimeters a second, and an allowed hour is 1 m/s over the spot's limit.
const allowed_excess_speed = 1000

// A spot is `worse` if its rise in gusty hours or in excess is more than that rise's uncertainty.
// It's `no_worse` if, for both, the rise is at most 0, and the rise plus its uncertainty is within
// the allowance.
pub type Finding = worse | no_worse | unsure

pub data Verdict {
  finding: Finding,
  // The mean of the rounds' changes in gusty hours a year. It can be 0 or less for a spot that's
  // worse by its excess alone.
  rise: F64,
  // Three standard errors of that mean, in hours a year.
  uncertainty: F64,
}

// n² times the sum of the squared differences from the mean, which makes it a whole number.
spec fn scatter_of(changes: [Int]) -> Int {
  changes.sum(x => (changes.size * x - changes.sum()) * (changes.size * x - changes.sum()))
}

// The square of the rise's distance from mark / n, less its uncertainty squared, all multiplied by
// n³(n - 1).
spec fn lead_of(changes: [Int], mark: Int) -> Int {
  opaque
  distance = changes.sum() - mark
  distance * distance * changes.size * (changes.size - 1) - 9 * scatter_of(changes)
}

// The rise is more than its uncertainty.
spec fn surely_rises(changes: [Int]) -> Bool { changes.sum() > 0 and lead_of(changes, 0) > 0 }

// The rise plus its uncertainty is at most allowed / n.
spec fn surely_within(changes: [Int], allowed: Int) -> Bool {
  changes.sum() <= allowed and lead_of(changes, allowed) >= 0
}

// There's a verdict from five rounds on, and its finding goes by both measures.
pub spec fn is_verdict_on(
  verdict: Verdict?,
  rounds: [Change],
  samples: Int,
  allowance: Int,
) -> Bool {
  found = verdict else return rounds.size < 5
  (gusty, excess) = (rounds.map(round => round.gusty), rounds.map(round => round.excess))
  rounds.size >= 5
    and (found.finding is :worse) == (surely_rises(gusty) or surely_rises(excess))
    and (found.finding is :no_worse)
      == (gusty.sum() <= 0
        and excess.sum() <= 0
        and surely_within(gusty, allowance * samples)
        and surely_within(excess, allowance * samples * 1000))
}

// `samples` is the total of all the rounds, and `allowance` is in hours a year.
pub fn verdict_on(rounds: [Change], samples: SampleCount, allowance: Size) -> Verdict? {
  claim is_verdict_on(result, rounds, samples, allowance)

  if rounds.size < min_rounds { return none }

  gusty = rounds.map(round => round.gusty)
  excess = rounds.map(round => round.excess)
  allowed_gusty = allowance * samples
  allowed_excess = allowed_gusty * allowed_excess_speed
  finding: Finding = match (finding_in(gusty, allowed_gusty), finding_in(excess, allowed_excess)) {
    (:worse, _) | (_, :worse) => :worse
    (:no_worse, :no_worse) => :no_worse
    else => :unsure
  }

  Verdict {
    finding,
    rise: F64(gusty.sum()) / F64(samples),
    uncertainty: (F64(9 * spread_of(gusty)) / F64(rounds.size - 1)).sqrt() / F64(samples),
  }
}

// `allowed` is the allowance as a total over all the rounds.
fn finding_in(changes: [Int], allowed: Size) -> Finding {
  require changes.size > 0
  claim (result is :worse) == surely_rises(changes)
  claim (result is :no_worse) == (changes.sum() <= 0 and surely_within(changes, allowed))

  total = changes.sum()
  if total > 0 and lead_from(changes, 0) > 0 { return :worse }

  // Any rise gets its spot ranked, so no allowance can make it no worse.
  if total <= 0 and lead_from(changes, allowed) >= 0 { :no_worse } else { :unsure }
}

// This is above 0 if the rise is more than its uncertainty away from mark / n, and 0 for a tie.
// The rise is total / n, and its uncertainty is sqrt(9 × spread / (n - 1)) / n. Squares are
// compared in whole numbers, so that rounding can't decide a tie. A distance is under 2^57.
fn lead_from(changes: [Int], mark: Size) -> i128 {
  claim changes.size * result == lead_of(changes, mark)

  distance = i128(changes.sum()) - mark
  distance * distance * (changes.size - 1) - 9 * spread_of(changes)
}

// n times the sum of the squared differences from the mean.
fn spread_of(changes: [Int]) -> i128 {
  claim changes.size * result == scatter_of(changes)

  total = i128(changes.sum())
  proof squares_expand(changes, changes.size, changes.sum())
  changes.size * changes.sum(x => i128(x) * x) - total * total
}

proof fn squares_expand(changes: [Int], n: Int, total: Int) {
  claim changes.sum(x => (n * x - total) * (n * x - total))
    == n * n * changes.sum(x => x * x)
      - 2 * n * total * changes.sum()
      + changes.size * total * total
}

// At an allowance of 0, a spot is no worse exactly if each rise plus its uncertainty is at most 0.
pub proof fn zero_allowance_clears_nothing(rounds: [Change], samples: SampleCount) {
  claim if verdict_on(rounds, samples, 0) is some(found) {
    (found.finding is :no_worse)
      == (surely_within(rounds.map(round => round.gusty), 0)
        and surely_within(rounds.map(round => round.excess), 0))
  }
}

// Raising the allowance can only turn unsure into no worse.
pub proof fn more_allowance_only_clears(
  rounds: [Change],
  samples: SampleCount,
  low: Size,
  high: Size,
) {
  require low <= high
  claim if verdict_on(rounds, samples, low) is some(before)
      and verdict_on(rounds, samples, high) is some(after) {
    identical(after, before)
      or (before.finding is :unsure and identical(after, Verdict { ..before, finding: :no_worse }))
  }

  // Each measure that's within the lower allowance is within the higher one.
  stays_within(rounds.map(round => round.gusty), low * samples, high * samples)
  stays_within(rounds.map(round => round.excess), low * samples * 1000, high * samples * 1000)
}

proof fn stays_within(changes: [Int], low: Int, high: Int) {
  require low <= high
  claim if surely_within(changes, low) { surely_within(changes, high) }
}
