// Each round has 500 samples, and these changes are in hours.
fn verdict_for(hours: [Int], excess: [Int] = [0, 0, 0, 0, 0], allowance: Size = 0) -> Verdict {
  rounds = List.filled_by(hours.size, i => Change { gusty: hours[i] * 500, excess: excess[i] })
  verdict_on(rounds, hours.size * 500, allowance) else panic("there are enough rounds")
}

// Each round's excess, from its hours at 1 m/s over the limit.
fn excess_of(hours: [Int]) -> List<Int> { hours.map(x => x * 500 * 1000) }

test "a rise is worse only if it's more than three standard errors" {
  Verdict { finding, rise, uncertainty } = verdict_for([10, 20, 30, 40, 50])
  expect finding == :worse and rise == 30.0 and uncertainty.is_near(21.2, 0.05)
  expect verdict_for([0, 20, 30, 40, 60])
    == Verdict { finding: :unsure, rise: 30.0, uncertainty: 30.0 }
}

test "a fall is no worse only if it's at least three standard errors" {
  expect verdict_for([0, -20, -30, -40, -60])
    == Verdict { finding: :no_worse, rise: -30.0, uncertainty: 30.0 }
  expect verdict_for([0, 0, 0, 0, -100])
    == Verdict { finding: :unsure, rise: -20.0, uncertainty: 60.0 }
  expect verdict_for([0, 0, 0, 0, 0]) == Verdict { finding: :no_worse, rise: 0.0, uncertainty: 0.0 }
}

test "either measure can make a spot worse, and it takes both to make it no worse" {
  (up, down, mixed) = ([9, 10, 11, 10, 10], [-9, -10, -11, -10, -10], [-9, 10, -11, 10, 0])
  for other in [up, down, mixed] {
    expect verdict_for(up, other).finding == :worse and verdict_for(other, up).finding == :worse
  }

  expect verdict_for(down, mixed).finding == :unsure and verdict_for(mixed, down).finding == :unsure
  expect verdict_for(down, down).finding == :no_worse
}

test "there's no verdict with fewer than five rounds" {
  rounds = List.filled(each(0..5), Change { gusty: 7, excess: 7 })
  expect verdict_on(rounds, 500, each(0, 8784)) is none
}

test "a tie is decided exactly, even where a float couldn't tell" {
  unit = 1_000_000_000_000_001
  still = [0, 0, 0, 0, 0]
  for (first, finding) in [(0, Finding.unsure), (1, Finding.worse)] {
    expect verdict_for(still, [first, 2 * unit, 3 * unit, 4 * unit, 6 * unit]).finding == finding
  }

  for (first, finding) in [(0, Finding.no_worse), (1, Finding.unsure)] {
    expect verdict_for(still, [first, -2 * unit, -3 * unit, -4 * unit, -6 * unit]).finding
      == finding
  }
}

test "a rise plus its uncertainty that equals the allowance is within it, for either measure" {
  (fall, still) = ([0, 0, 0, 0, -100], [0, 0, 0, 0, 0])
  for (allowance, finding) in [(39, Finding.unsure), (40, Finding.no_worse)] {
    expect verdict_for(fall, still, allowance)
      == Verdict { finding, rise: -20.0, uncertainty: 60.0 }
    expect verdict_for(still, excess_of(fall), allowance)
      == Verdict { finding, rise: 0.0, uncertainty: 0.0 }
  }
}

test "a tie with the allowance is decided exactly, even where a float couldn't tell" {
  // Without the 40 hours that are added to each round, the rise plus its uncertainty is 0.
  var excess = [0, -2, -3, -4, -6].map(x => x * 5_000_000_000_000_001 + 40 * 500 * 1000)
  expect verdict_for([0, 0, 0, 0, 0], excess, 40).finding == :no_worse
  excess[0] += 1
  expect verdict_for([0, 0, 0, 0, 0], excess, 40).finding == :unsure
}

test "both measures have to be within the allowance" {
  (needs_40, needs_80) = ([0, 0, 0, 0, -100], [0, 0, 0, 0, -200])
  (gusty, excess) = each((needs_40, needs_80), (needs_80, needs_40))
  expect verdict_for(gusty, excess_of(excess), 79).finding == :unsure
  expect verdict_for(gusty, excess_of(excess), 80).finding == :no_worse
}

test "no allowance clears a spot that rises in either measure, since it's ranked" {
  (allowance, other) = (each(0, 80, 8784), each([0, 0, 0, 0, 0], [-9, -10, -11, -10, -10]))
  for (rising, finding) in [([0, 0, 0, 0, 100], Finding.unsure), ([1, 1, 1, 1, 1], Finding.worse)] {
    expect verdict_for(rising, excess_of(other), allowance).finding == finding
    expect verdict_for(other, excess_of(rising), allowance).finding == finding
  }
}

test "the largest changes don't overflow" {
  (count, is_steady) = (each(5, 100), each(true, false))
  gusty = 8784 * (1_000_000 / count)
  rounds = List.filled_by(count, i => {
    sign = if is_steady or i % 2 == 0 { 1 } else { -1 }
    Change { gusty: sign * gusty, excess: sign * gusty * 10_000_000 }
  })

  verdict = verdict_on(rounds, 1_000_000, each(0, 8784)) else panic("there are enough rounds")
  expect verdict.finding == if is_steady { :worse } else { :unsure }
  expect not is_steady or (verdict.rise == 8784.0 and verdict.uncertainty == 0.0)
}

test "the largest fall doesn't overflow against the largest allowance" {
  count = each(5, 100)
  gusty = -8784 * (1_000_000 / count)
  rounds = List.filled(count, Change { gusty, excess: gusty * 10_000_000 })
  expect verdict_on(rounds, 1_000_000, 8784)
    == Verdict { finding: :no_worse, rise: -8784.0, uncertainty: 0.0 }
}

fn plain_rise_and_uncertainty(hours: [Int]) -> (F64, F64) {
  n = F64(hours.size)
  mean = F64(hours.sum()) / n
  (mean, 3.0 * (hours.sum(x => (F64(x) - mean).powi(2)) / (n * (n - 1.0))).sqrt())
}

test "the rise and its uncertainty follow the plain formulas" (
  first: [i8; 5],
  rest: List<i8>,
  shift: i8,
) {
  hours = (first.map(x => x) + rest).map(x => Int(x) + shift)
  (mean, uncertainty) = plain_rise_and_uncertainty(hours)

  verdict = verdict_for(hours, hours.map(_ => 0))
  expect verdict.rise.is_near(mean, 1e-9) and verdict.uncertainty.is_near(uncertainty, 1e-9)

  // The tests above cover ties.
  if mean.abs().is_near(uncertainty, 1e-9) { return }
  expect (verdict.finding == :worse) == (mean > uncertainty)
  expect (verdict.finding == :no_worse) == (mean + uncertainty <= 0.0)
}

test "an unsure spot that doesn't rise is cleared from the allowance that the plain formulas give" (
  first: [(i8, i8); 5],
  rest: List<(i8, i8)>,
) {
  rounds = first.map(round => round) + rest
  (gusty, excess) = (rounds.map(round => Int(round.0)), rounds.map(round => Int(round.1)))
  (gusty_rise, gusty_uncertainty) = plain_rise_and_uncertainty(gusty)
  (excess_rise, excess_uncertainty) = plain_rise_and_uncertainty(excess)
  at_worst = max(gusty_rise + gusty_uncertainty, excess_rise + excess_uncertainty)

  strict = verdict_for(gusty, excess_of(excess))
  can_clear = strict.finding == :unsure and gusty_rise <= 0.0 and excess_rise <= 0.0
  for allowance in 0..=300 {
    // The tests above cover ties.
    if at_worst.is_near(F64(allowance), 1e-9) { continue }
    finding: Finding = if can_clear and at_worst < F64(allowance) {
      :no_worse
    } else {
      strict.finding
    }

    expect verdict_for(gusty, excess_of(excess), allowance) == Verdict { ..strict, finding }
  }
}
