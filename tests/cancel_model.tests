// Compares canceling with the slow model, with a limit and without.

import stretches
import ./model { Case, Limit, NearLimit, Sample }

fn expect_keeps_the_rules(rows: [List<Int>], quantities: Size, most_size: Int? = none) {
  most = most_size else rows.size
  zero = List.filled(quantities, 0)
  positions = List.filled_by(rows.size, at => at)
  outcome = if most_size is some(limit) {
    stretches.cancel_within(positions, at => rows[at], most_size: limit)
  } else {
    stretches.cancel(positions, at => rows[at])
  }

  left = outcome.remaining.map(at => rows[at])

  expect model.totals(left, quantities) == model.totals(rows, quantities)
  if most >= rows.size {
    expect Case { rows: left, target: zero }.matches().is_empty()
  }

  expect left.size == model.fewest_left(rows, quantities, most)

  canceling = Case { rows, target: zero }.matches().filter(one => one.end - one.start <= most)
  expect canceling.all(
    one => outcome.remaining.count(at => one.start <= at < one.end) < one.end - one.start
  )
  expect outcome.removed.all(one => canceling.has(one))
  for at in 1..outcome.removed.size {
    expect outcome.removed[at - 1].end <= outcome.removed[at].start
  }

  expect outcome.remaining
    == positions.filter(at => not outcome.removed.any(one => one.start <= at < one.end))

  expected = model.positions_left(rows, quantities, most)
  expect outcome.remaining == expected
  expect outcome.removed == model.removals(rows, quantities, expected)
}

test "keeps the rules on every small case" {
  for case in model.small_cases() {
    if case.target.all(amount => amount == 0) {
      expect_keeps_the_rules(case.rows, case.target.size)
    }
  }
}

test "keeps the rules on generated cases" (sample: Sample) {
  case = sample.to_case()
  expect_keeps_the_rules(case.rows, case.target.size)
}

test "keeps the rules on crowded cases" (seed: u64) {
  case = model.crowded_case(seed)
  expect_keeps_the_rules(case.rows, case.target.size)
}

test "keeps the rules on every small case, with every limit" {
  for case in model.small_cases() {
    if case.target.all(amount => amount == 0) {
      for most in 1..=case.rows.size + 1 {
        expect_keeps_the_rules(case.rows, case.target.size, most_size: most)
      }
    }
  }
}

test "keeps the rules on generated cases, with a limit" (sample: Sample, most: Limit) {
  case = sample.to_case()
  expect_keeps_the_rules(case.rows, case.target.size, most_size: most)
}

test "keeps the rules on crowded cases, with a limit" (seed: u64, most: NearLimit) {
  case = model.crowded_case(seed)
  expect_keeps_the_rules(case.rows, case.target.size, most_size: most)
}
