// Examples of finding without limits. matches_model.tests compares it with the model.

import stretches { Problem, WrongAmountCount }
import ./helpers { NotANumber, Unreadable, find, find_rows, span }

test "matches are listed by where they end, and then shortest first" {
  expect find([3, -3, 3, 0], 3).iter().list()
    == [span(0, 1), span(2, 3), span(0, 3), span(2, 4), span(0, 4)]
}

test "a listing that has ended stays ended" {
  found = find([7], 7)
  var listing = found.iter()
  expect listing.next() == span(0, 1)
  expect listing.next() is none
  expect listing.next() is none
}

test "one listing disturbs neither another nor the count" {
  found = find([3, -3, 3, 0], 3)
  var first = found.iter(), second = found.iter()
  expect first.next() == span(0, 1)
  expect first.next() == span(2, 3)
  expect second.next() == span(0, 1)
  expect found.count() == 5
  expect first.next() == span(0, 3)
}

test "a match far down the list is both counted and listed" {
  found = find(List.filled(2500, 100) + [7, 7], 7)
  expect found.count() == 2
  expect found.iter().list() == [span(2500, 2501), span(2501, 2502)]
}

test "five billion matches are counted without being listed" {
  expect find(List.filled(100_000, 0), 0).count() == 5_000_050_000
}

test "the shortest match may have negative amounts" {
  expect find([1, 1, 1, 1, 9, -5], 4).shortest() == span(4, 6)
}

test "a blank is a match for zero by itself" {
  expect find([450, 0, -450], 0).shortest() == span(1, 2)
}

test "the longest stretch with equal numbers of each outcome" {
  found = stretches.find("wwwldlwdll".bytes, [0, 0], outcome => match outcome {
    'w' => [1, 1]
    'l' => [-1, 0]
    else => [0, -1]
  })

  expect found.longest() == span(2, 8)
}

test "of matches that tie, the earliest is chosen" {
  found = find([2, 2, 9, 1, 3], 4)
  expect found.longest() == span(0, 2) and found.shortest() == span(0, 2)
}

test "the most that don't overlap may touch, and needn't include the shortest" {
  expect find([1, 1, 5, 2, 2, 3], 7).most_disjoint() == [span(0, 3), span(3, 6)]
  expect find([1, 1, 5, 2, 2, 3], 7).shortest() == span(2, 4)
}

test "each of the most that don't overlap is as short as it can be" {
  expect find([0, 4, 0, 0, 4], 4).most_disjoint() == [span(1, 2), span(4, 5)]
}

test "an empty stretch doesn't reach zero" {
  expect find([], 0).shortest() is none
  expect find([1, 2], 0).shortest() is none
  expect find([1, 0, 2], 0).shortest() == span(1, 2)
}

test "a match meets the target in every quantity" {
  expect find_rows([[5, 1], [-5, 1], [0, -2]], [0, 0]).shortest() == span(0, 3)
}

test "totals past 64 bits don't wrap" {
  largest = Int.max_value()
  expect find([largest, largest, 2], 0).shortest() is none
  expect find([largest, largest, -largest, -3], largest - 3).shortest() == span(0, 4)
}

test "a target with no quantities is refused" { expect find_rows([], []) fails :no_quantities }

test "an item with too few or too many amounts is refused" {
  expect find_rows([[1, 2], [3]], [0, 0]) fails :wrong_amount_count(WrongAmountCount {
    item: 1,
    expected: 2,
    found: 1,
  })

  expect find_rows([[1, 2]], [0]) fails :wrong_amount_count(WrongAmountCount {
    item: 0,
    expected: 1,
    found: 2,
  })
}

test "a refusal says what's wrong" {
  wrong = Problem.wrong_amount_count(WrongAmountCount { item: 4, expected: 2, found: 1 })
  expect "{wrong}" == "item 4 has 1 amount, and not 2"
  expect "{Problem.no_quantities}" == "there has to be at least one quantity"
}

test "each item is mapped once, in order, whatever is asked afterward" {
  var seen = List<Int>()
  found = stretches.find([4, 5, 4], [9], item => {
    seen.push(item)
    [item]
  })

  expect found.count() == 2 and found.iter().list() == [span(0, 2), span(1, 3)]
  expect seen == [4, 5, 4]
}

test "no item is mapped after one that's refused" {
  var seen = List<Int>()
  expect stretches.find([1, 2, 3], [0], item => {
    seen.push(item)
    List.filled(item, 0)
  }) fails :wrong_amount_count(_)

  expect seen == [1, 2]
}

test "the caller's own failure passes through" {
  expect stretches.find(["1", "x"], [0], text => [
    text.to_int() else fail NotANumber {},
  ]) fails NotANumber {}
}

test "the caller's first failure comes back, and no item is mapped after it" {
  first_bad = each(1, 2)
  var seen = List<Int>()
  expect stretches.find([1, 2, 3], [0], item => {
    seen.push(item)
    if item >= first_bad { fail Unreadable { item } }
    [item]
  }) fails Unreadable { item: first_bad }

  expect seen == List.filled_by(first_bad, at => at + 1)
}
