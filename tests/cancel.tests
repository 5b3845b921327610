// Examples of canceling without a limit. cancel_model.tests compares it with the model.

import stretches { Cancellation, Stretch, WrongAmountCount }
import ./helpers { NotANumber, Unreadable, cancel, cancel_rows }

test "a stretch goes along with those that are nested in it" {
  expect cancel([9, 5, 3, -3, -5, 1])
    == Cancellation { removed: [Stretch { start: 1, end: 5 }], remaining: [9, 1] }
}

test "stretches that touch are reported separately" {
  expect cancel([5, -5, 0, 3, -3]).removed
    == [Stretch { start: 0, end: 2 }, Stretch { start: 2, end: 3 }, Stretch { start: 3, end: 5 }]
}

test "of stretches that overlap, the one that explains more is removed" {
  expect cancel([5, -5, 1, 2, 2]).remaining == [5]
}

test "where they explain as much, the earlier one is removed" {
  expect cancel([5, -5, 5]).removed == [Stretch { start: 0, end: 2 }]
}

test "a stretch stays unless every quantity cancels" {
  expect cancel_rows([[5, 1], [-5, 0]]).remaining == [[5, 1], [-5, 0]]
}

test "amounts that would only cancel by wrapping stay" {
  expect cancel([Int.min_value(), Int.min_value()]).removed.is_empty()
}

test "an empty list has nothing to remove" {
  expect cancel([]) == Cancellation { removed: [], remaining: [] }
}

test "items have to have as many amounts as the first, and at least one" {
  expect cancel_rows([[], []]) fails :no_quantities
  expect cancel_rows([[1], [-1], [0, 0]]) fails :wrong_amount_count(WrongAmountCount {
    item: 2,
    expected: 1,
    found: 2,
  })
}

test "each item is mapped once, in order" {
  var seen = List<Int>()
  _ = stretches.cancel([4, 5, 6], item => {
    seen.push(item)
    [item]
  })

  expect seen == [4, 5, 6]
}

test "no item is mapped after one that's refused" {
  var seen = List<Int>()
  expect stretches.cancel([1, 2, 3], item => {
    seen.push(item)
    List.filled(item, 0)
  }) fails :wrong_amount_count(_)

  expect seen == [1, 2]
}

test "the caller's own failure passes through, for the first item or a later one" {
  texts: List<Text> = each(["x", "1"], ["1", "x"])
  expect stretches.cancel(texts, text => [
    text.to_int() else fail NotANumber {},
  ]) fails NotANumber {}
}

test "items may borrow, as the lines of a text do" {
  outcome = stretches.cancel("5\n-5\n7".lines(), line => [line.to_int() else fail NotANumber {}])
  expect outcome.remaining == ["7"]
}

test "the caller's first failure comes back, and no item is mapped after it" {
  first_bad = each(1, 2)
  var seen = List<Int>()
  expect stretches.cancel([1, 2, 3], item => {
    seen.push(item)
    if item >= first_bad { fail Unreadable { item } }
    [item]
  }) fails Unreadable { item: first_bad }

  expect seen == List.filled_by(first_bad, at => at + 1)
}
