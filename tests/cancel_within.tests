// Examples of canceling with a limit. cancel_model.tests compares it with the model.

import stretches { BadLimits, Cancellation, WrongAmountCount }
import ./helpers { Unreadable, cancel_rows_within, cancel_within, extremes, span }

test "a limit can change which of two stretches that overlap is removed" {
  expect cancel_within([5, -5, 1, 2, 2], most_size: each(4, Int.max_value()))
    == Cancellation { removed: [span(1, 5)], remaining: [5] }
  expect cancel_within([5, -5, 1, 2, 2], most_size: 3)
    == Cancellation { removed: [span(0, 2)], remaining: [1, 2, 2] }
}

test "a lone limit is the most size, even with no label" {
  expect stretches.cancel_within([5, 3, -3, -5], amount => [amount], 2).remaining == [5, -5]
}

test "even a small limit splits a reversal, if that leaves fewer items" {
  expect cancel_within([450, -450, 200, 250], most_size: 3)
    == Cancellation { removed: [span(1, 4)], remaining: [450] }
}

test "canceling pairs first keeps a reversal whole, and a wider limit then takes the rest" {
  first = cancel_within([450, -450, 200, 250, 900, -400, -500], most_size: 2)
  expect first.removed == [span(0, 2)]
  expect cancel_within(first.remaining, most_size: 3)
    == Cancellation { removed: [span(2, 5)], remaining: [200, 250] }
}

// Few prices, so that they often repeat.
type Price = Int where 1 <= it <= 4
data Sale { price: Price, is_reversed: Bool }
data Entry { sale: Int, cents: Int }

test "canceling pairs leaves just the open sales, if each reversal comes straight after" (
  sales: List<Sale>,
) {
  var ledger = List<Entry>(), open = List<Entry>()
  for at, sale in sales {
    entry = Entry { sale: at, cents: sale.price }
    ledger.push(entry)
    if sale.is_reversed {
      ledger.push(Entry { ..entry, cents: -sale.price })
    } else {
      open.push(entry)
    }
  }

  expect stretches.cancel_within(ledger, entry => [entry.cents], most_size: 2).remaining == open
}

test "items that were too far apart stay, even if all between them goes" {
  expect cancel_within([5, 3, -3, -5], most_size: 4)
    == Cancellation { removed: [span(0, 4)], remaining: [] }
  expect cancel_within([5, 3, -3, -5], most_size: each(3, 2))
    == Cancellation { removed: [span(1, 3)], remaining: [5, -5] }
}

test "stretches that touch are measured separately, and the later item still stays" {
  amounts: List<Int> = [5, -5, 5, 0, 7, -7]
  expect cancel_within(amounts, most_size: 2)
    == Cancellation { removed: [span(0, 2), span(3, 4), span(4, 6)], remaining: [5] }
  expect cancel_within(amounts, most_size: 1)
    == Cancellation { removed: [span(3, 4)], remaining: [5, -5, 5, 7, -7] }
}

test "a blank counts toward the size, so one can keep an entry from its reversal" {
  expect cancel_within([450, 0, -450], most_size: 2)
    == Cancellation { removed: [span(1, 2)], remaining: [450, -450] }
  expect cancel_within([450, 0, -450], most_size: 3)
    == Cancellation { removed: [span(0, 3)], remaining: [] }
}

test "size counts items, however many quantities they have" {
  rows: List<List<Int>> = [[2, 1], [-2, 0], [0, -1], [4, 2], [-4, -2]]
  expect cancel_rows_within(rows, most_size: 2)
    == Cancellation { removed: [span(3, 5)], remaining: rows[..3] }
  expect cancel_rows_within(rows, most_size: 3)
    == Cancellation { removed: [span(0, 3), span(3, 5)], remaining: [] }
}

test "the limit applies where the running totals need more than 64 bits" {
  expect cancel_within(extremes, most_size: 3) == Cancellation {
    removed: [span(1, 3), span(4, 7)],
    remaining: [Int.max_value(), -Int.max_value()],
  }

  expect cancel_within(extremes, most_size: 4)
    == Cancellation { removed: [span(0, 4), span(4, 7)], remaining: [] }
}

test "a limit below 1 is refused before any item is mapped, even for an empty list" {
  amounts: List<Int> = each([1, -1], [])
  most_size = each(0, -1, Int.min_value())
  var seen = List<Int>()
  expect stretches.cancel_within(amounts, amount => {
    seen.push(amount)
    [amount]
  }, most_size: most_size) fails BadLimits { least_size: none, most_size }

  expect seen.is_empty()
}

test "a bad limit is refused ahead of a first item with no amounts" {
  expect cancel_rows_within([[], [1]], most_size: 0) fails BadLimits { .. }
  expect cancel_rows_within([[], [1]], most_size: 1) fails :no_quantities
}

test "the refusal says what was given" {
  expect "{BadLimits { least_size: none, most_size: 0 }}"
    == "the most size is 0, and has to be at least 1"
}

test "the other refusals are as they are without a limit" {
  expect cancel_rows_within([[], []], most_size: 1) fails :no_quantities
  expect cancel_rows_within([[1], [-1], [0, 0]], most_size: 1) fails :wrong_amount_count(
    WrongAmountCount { item: 2, expected: 1, found: 2 }
  )
}

test "items are mapped once each, in order, until the caller's first failure" {
  var seen = List<Int>()
  expect stretches.cancel_within([1, 2, 3, 4], item => {
    seen.push(item)
    if item >= 3 { fail Unreadable { item } }
    [item]
  }, most_size: 1) fails Unreadable { item: 3 }

  expect seen == [1, 2, 3]
}
