import stretches { Cancellation, Stretch, WrongAmountCount }
import ./helpers { NotANumber, Unreadable, cancel, cancel_rows }
import ./model { Case, Limit, NearLimit, Sample }

fn expect_keeps_the_rules(rows: [List<Int>], quantities: Size, most_size: Int? = none) {
  most = most_size else rows.size
  zero = List.filled(quantities, 0)
  positions = List.filled_by(rows.size, at => at)
  outcome = if most_size is some(limit) {
    stretches.cancel_within(positions, at => rows[at], most_size: limit)
  } else {
    stretches.cancel(positions, at => rows[at])
  }

  left = outcome.remaining.map(at => rows[at])

  expect model.totals(left, quantities) == model.totals(rows, quantities)
  if most >= rows.size {
    expect Case { rows: left, target: zero }.matches().is_empty()
  }

  expect left.size == model.fewest_left(rows, quantities, most)

  canceling = Case { rows, target: zero }.matches().filter(one => one.end - one.start <= most)
  expect canceling.all(
    one => outcome.remaining.count(at => one.start <= at < one.end) < one.end - one.start
  )
  expect outcome.removed.all(one => canceling.has(one))
  for at in 1..outcome.removed.size {
    expect outcome.removed[at - 1].end <= outcome.removed[at].start
  }

  expect outcome.remaining
    == positions.filter(at => not outcome.removed.any(one => one.start <= at < one.end))

  expected = model.positions_left(rows, quantities, most)
  expect outcome.remaining == expected
  expect outcome.removed == model.removals(rows, quantities, expected)
}

test "keeps the rules on every small case" {
  for case in model.small_cases() {
    if case.target.all(amount => amount == 0) {
      expect_keeps_the_rules(case.rows, case.target.size)
    }
  }
}

test "keeps the rules on generated cases" (sample: Sample) {
  case = sample.to_case()
  expect_keeps_the_rules(case.rows, case.target.size)
}

test "keeps the rules on crowded cases" (seed: u64) {
  case = model.crowded_case(seed)
  expect_keeps_the_rules(case.rows, case.target.size)
}

test "keeps the rules on every small case, with every limit" {
  for case in model.small_cases() {
    if case.target.all(amount => amount == 0) {
      for most in 1..=case.rows.size + 1 {
        expect_keeps_the_rules(case.rows, case.target.size, most_size: most)
      }
    }
  }
}

test "keeps the rules on generated cases, with a limit" (sample: Sample, most: Limit) {
  case = sample.to_case()
  expect_keeps_the_rules(case.rows, case.target.size, most_size: most)
}

test "keeps the rules on crowded cases, with a limit" (seed: u64, most: NearLimit) {
  case = model.crowded_case(seed)
  expect_keeps_the_rules(case.rows, case.target.size, most_size: most)
}

test "a stretch goes along with those that are nested in it" {
  expect cancel([9, 5, 3, -3, -5, 1])
    == Cancellation { removed: [Stretch { start: 1, end: 5 }], remaining: [9, 1] }
}

test "stretches that touch are reported separately" {
  expect cancel([5, -5, 0, 3, -3]).removed
    == [Stretch { start: 0, end: 2 }, Stretch { start: 2, end: 3 }, Stretch { start: 3, end: 5 }]
}

test "of stretches that overlap, the one that explains more is removed" {
  expect cancel([5, -5, 1, 2, 2]).remaining == [5]
}

test "where they explain as much, the earlier one is removed" {
  expect cancel([5, -5, 5]).removed == [Stretch { start: 0, end: 2 }]
}

test "a stretch stays unless every quantity cancels" {
  expect cancel_rows([[5, 1], [-5, 0]]).remaining == [[5, 1], [-5, 0]]
}

test "amounts that would only cancel by wrapping stay" {
  expect cancel([Int.min_value(), Int.min_value()]).removed.is_empty()
}

test "an empty list has nothing to remove" {
  expect cancel([]) == Cancellation { removed: [], remaining: [] }
}

test "items have to have as many amounts as the first, and at least one" {
  expect cancel_rows([[], []]) fails :no_quantities
  expect cancel_rows([[1], [-1], [0, 0]]) fails :wrong_amount_count(WrongAmountCount {
    item: 2,
    expected: 1,
    found: 2,
  })
}

test "each item is mapped once, in order" {
  var seen = List<Int>()
  _ = stretches.cancel([4, 5, 6], item => {
    seen.push(item)
    [item]
  })

  expect seen == [4, 5, 6]
}

test "no item is mapped after one that's refused" {
  var seen = List<Int>()
  expect stretches.cancel([1, 2, 3], item => {
    seen.push(item)
    List.filled(item, 0)
  }) fails :wrong_amount_count(_)

  expect seen == [1, 2]
}

test "the caller's own failure passes through, for the first item or a later one" {
  texts: List<Text> = each(["x", "1"], ["1", "x"])
  expect stretches.cancel(texts, text => [
    text.to_int() else fail NotANumber {},
  ]) fails NotANumber {}
}

test "items may borrow, as the lines of a text do" {
  outcome = stretches.cancel("5\n-5\n7".lines(), line => [line.to_int() else fail NotANumber {}])
  expect outcome.remaining == ["7"]
}

test "the caller's first failure comes back, and no item is mapped after it" {
  first_bad = each(1, 2)
  var seen = List<Int>()
  expect stretches.cancel([1, 2, 3], item => {
    seen.push(item)
    if item >= first_bad { fail Unreadable { item } }
    [item]
  }) fails Unreadable { item: first_bad }

  expect seen == List.filled_by(first_bad, at => at + 1)
}
