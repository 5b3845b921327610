// Compares every call on `Matches` with the slow model, with limits and without.

import stretches { Matches, Stretch }
import ./helpers { find_rows, find_rows_within, span }
import ./model { Case, Limit, NearLimit, Sample }

fn expect_agrees_with_model(case: Case) {
  expect_answers_as_model(find_rows(case.rows, case.target), case)
}

fn expect_agrees_within_limits(case: Case) {
  found =
    find_rows_within(case.rows, case.target, least_size: case.least_size, most_size: case.most_size)
  expect_answers_as_model(found, case)
}

fn expect_answers_as_model(found: Matches, case: Case) {
  expected = case.matches()
  expect found.iter().list() == expected
  expect found.count() == expected.size
  expect found.longest() == expected.min_by(one => (one.start - one.end, one.start))
  expect found.shortest() == expected.min_by(one => (one.end - one.start, one.start))

  chosen = found.most_disjoint()
  expect chosen.size == model.most_disjoint_count(expected, case.rows.size)
  expect chosen.all(one => expected.has(one))
  for at in 1..chosen.size { expect chosen[at - 1].end <= chosen[at].start }
  expect chosen == model.most_disjoint(expected, case.rows.size)
  expect_trims_as_model(found, case.rows, expected)
}

// Every stretch is trimmed, whether it's a match or not, up to one item past the list's end.
fn expect_trims_as_model(found: Matches, rows: [List<Int>], matches: [Stretch]) {
  for end in 1..=rows.size + 1 {
    for start in 0..end {
      trimmed = found.trim(span(start, end))
      expect trimmed == model.trimmed(rows, matches, span(start, end))
      if trimmed is some(once) { expect found.trim(once) == once }
    }
  }
}

test "agrees with the model on every small case" {
  for case in model.small_cases() { expect_agrees_with_model(case) }
}

test "agrees with the model on generated cases" (sample: Sample) {
  expect_agrees_with_model(sample.to_case())
}

test "agrees with the model on crowded cases" (seed: u64) {
  expect_agrees_with_model(model.crowded_case(seed))
}

test "agrees with the model on every small case, with every pair of limits" {
  least = each(1..=6)
  for case in model.small_cases() {
    if least > case.rows.size + 1 { continue }
    for most in least..=case.rows.size + 1 {
      expect_agrees_within_limits(case.limited(least, most))
    }
  }
}

test "agrees with the model on generated cases, with limits" (
  sample: Sample,
  least: Limit?,
  most: Limit?,
) {
  expect_agrees_within_limits(sample.to_case().limited(least, most))
}

test "agrees with the model on crowded cases, with limits" (
  seed: u64,
  least: NearLimit?,
  most: NearLimit?,
) {
  expect_agrees_within_limits(model.crowded_case(seed).limited(least, most))
}
