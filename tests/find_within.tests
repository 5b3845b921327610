// Examples of finding with limits. matches_model.tests compares it with the model.

import stretches { BadLimits, WrongAmountCount }
import ./helpers { Unreadable, extremes, find, find_rows_within, find_within, span }

const alternating: List<Int> = [1, -1, 1, -1, 1, -1]

test "every call answers for just the matches within both limits" {
  found = find_within(alternating, 0, least_size: 3, most_size: 4)
  expect found.count() == 3
  expect found.iter().list() == [span(0, 4), span(1, 5), span(2, 6)]
  expect found.longest() == span(0, 4) and found.shortest() == span(0, 4)
  expect found.most_disjoint() == [span(0, 4)]
}

test "the longest may be part of a stretch that's too long" {
  found = find_within(alternating, 0, most_size: 3)
  expect found.count() == 5 and found.longest() == span(0, 2)
}

test "the shortest may contain a stretch that's too short" {
  found = find_within(alternating, 0, least_size: 3)
  expect found.count() == 4
  expect found.longest() == span(0, 6) and found.shortest() == span(0, 4)
}

test "a lone limit is the least size, unless it's labeled as the most" {
  amounts: List<Int> = [450, -450, 700, 125, -300, -525]
  unlabeled = stretches.find_within(amounts, [0], amount => [amount], 2)
  expect unlabeled.iter().list() == [span(0, 2), span(2, 6), span(0, 6)]
  labeled = stretches.find_within(amounts, [0], amount => [amount], most_size: 2)
  expect labeled.iter().list() == [span(0, 2)]
}

test "two limits with no labels are the least size, and then the most" {
  found = stretches.find_within(alternating, [0], amount => [amount], 3, 4)
  expect found.iter().list() == [span(0, 4), span(1, 5), span(2, 6)]
}

test "limits may leave no match" {
  found = each(
    find_within(alternating, 0, least_size: 3, most_size: 3),
    find_within(alternating, 0, least_size: 7),
    find_within(alternating, 0, least_size: Int.max_value()),
  )
  expect found.count() == 0 and found.iter().first() is none
  expect found.longest() is none and found.shortest() is none
  expect found.most_disjoint().is_empty()
}

test "a most that's as long as the list, or longer, changes nothing" {
  found = find_within(alternating, 0, most_size: each(6, 7, Int.max_value()))
  expect found.iter().list() == find(alternating, 0).iter().list()
  expect found.count() == 9 and found.longest() == span(0, 6)
}

test "a most that's near the list's size shuts out only the longer matches" {
  amounts: List<Int> = [4, 0, 0, 4]
  tight = find_within(amounts, 4, most_size: 2)
  expect tight.count() == 4 and tight.longest() == span(0, 2)
  loose = find_within(amounts, 4, most_size: each(3, 4, 5, Int.max_value()))
  expect loose.count() == 6 and loose.longest() == span(0, 3)
}

test "a most of one suits a list of no items, or of one" {
  empty = find_within([], 0, most_size: 1)
  expect empty.count() == 0 and empty.longest() is none
  single = find_within([0], 0, most_size: 1)
  expect single.count() == 1 and single.longest() == span(0, 1)
}

test "items of zero count toward the size" {
  amounts: List<Int> = [0, 5, 0, 0, 5, 0]
  found = find_within(amounts, 5, least_size: 2, most_size: 3)
  expect found.count() == 8
  expect found.iter().list() == [
    span(0, 2),
    span(1, 3),
    span(0, 3),
    span(1, 4),
    span(3, 5),
    span(2, 5),
    span(4, 6),
    span(3, 6),
  ]
  expect found.longest() == span(0, 3) and found.shortest() == span(0, 2)
  expect found.most_disjoint() == [span(0, 2), span(3, 5)]
  expect stretches.cut_out([0, 1, 2, 3, 4, 5], found.most_disjoint()) == [2, 5]
}

test "limits apply with several quantities" {
  rows: List<List<Int>> = [[2, 1], [-2, 0], [0, -1], [4, 2], [-4, -2]]
  found = find_rows_within(rows, [0, 0], least_size: 3, most_size: 4)
  expect found.iter().list() == [span(0, 3)]
}

test "limits apply where the running totals need more than 64 bits" {
  found = find_within(extremes, Int.min_value(), most_size: 3)
  expect found.iter().list() == [span(4, 5), span(3, 6)]
  expect found.longest() == span(3, 6)
}

test "bad limits are refused before any item is mapped, even for an empty list" {
  amounts: List<Int> = each([1, -1], [])
  given = each(
    BadLimits { least_size: 0, most_size: none },
    BadLimits { least_size: none, most_size: 0 },
    BadLimits { least_size: 5, most_size: 4 },
    BadLimits { least_size: 0, most_size: 4 },
    BadLimits { least_size: Int.min_value(), most_size: Int.max_value() },
    BadLimits { least_size: Int.max_value(), most_size: Int.min_value() },
  )
  var seen = List<Int>()
  expect stretches.find_within(
    amounts,
    [0],
    amount => {
      seen.push(amount)
      [amount]
    },
    least_size: given.least_size,
    most_size: given.most_size,
  ) fails BadLimits { least_size: given.least_size, most_size: given.most_size }

  expect seen.is_empty()
}

test "bad limits are refused ahead of an empty target" {
  expect stretches.find_within([1], [], amount => [amount], most_size: 0) fails BadLimits { .. }
}

test "the refusal says what was given" {
  expect "{BadLimits { least_size: 0, most_size: none }}"
    == "the least size is 0, and has to be at least 1"
  expect "{BadLimits { least_size: 5, most_size: 4 }}"
    == "the least size is 5 and the most is 4, but the least has to be from 1 to the most"
}

test "the other refusals are as they are without limits, even if nothing could match" {
  rows: List<List<Int>> = [[1], [-1], [2, 2]]
  least = each(1, 9)
  expect find_rows_within(rows, [], least_size: least, most_size: least + 1) fails :no_quantities
  expect find_rows_within(
    rows,
    [0],
    least_size: least,
    most_size: least + 1,
  ) fails :wrong_amount_count(WrongAmountCount { item: 2, expected: 1, found: 2 })
}

test "items are mapped once each, in order, until the caller's first failure" {
  var seen = List<Int>()
  expect stretches.find_within([1, 2, 3, 4], [0], item => {
    seen.push(item)
    if item >= 3 { fail Unreadable { item } }
    [item]
  }, least_size: each(1, 9)) fails Unreadable { item: 3 }

  expect seen == [1, 2, 3]
}
