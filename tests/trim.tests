// Examples of trimming a match. matches_model.tests compares it with the model.

import ./helpers { find, find_rows, find_rows_within, find_within, span }

test "the blanks at both ends go, and the matches stay as they were" {
  found = find([0, 0, 5, -5, 0, 9], 0)
  expect found.longest() == span(0, 5)
  expect found.trim(span(0, 5)) == span(2, 4)
  expect found.longest() == span(0, 5) and found.count() == 10
}

test "blanks between other items stay in" {
  found = find([0, 3, 0, 0, 4, 0], 7)
  expect found.iter().list() == [span(1, 5), span(0, 5), span(1, 6), span(0, 6)]
  for one in found.iter() { expect found.trim(one) == span(1, 5) }
}

test "a blank is zero in every quantity" {
  rows: List<List<Int>> = [[0, 0], [0, 2], [5, 0], [-5, -2], [0, 0]]
  found = find_rows(rows, [0, 0])
  expect found.longest() == span(0, 5)
  expect found.trim(span(0, 5)) == span(1, 4)
}

test "items that only cancel each other aren't blank" {
  found = find([2, -2, 4, 0], 4)
  expect found.trim(span(0, 4)) == span(0, 3)
  expect found.trim(span(2, 4)) == span(2, 3)
  expect found.trim(span(2, 3)) == span(2, 3)
}

test "a stretch that's outside the limits gives none, even if trimming would bring it within" {
  found = find_within([0, 6, -6, 0, 0], 0, most_size: 4)
  expect found.longest() == span(0, 4)
  expect found.trim(span(0, 4)) == span(1, 3)
  expect found.trim(span(0, 5)) is none
  expect find_within([0, 6, -6, 0, 0], 0, least_size: 4).trim(span(0, 3)) is none
}

test "a stretch that misses the target, or runs past the end of the list, gives none" {
  found = find([0, 3, 0, 0, 4, 0], 7)
  expect found.trim(each(span(0, 3), span(1, 7), span(6, 7), span(1, 1 << 56))) is none
  expect find([], 0).trim(span(0, 1)) is none
}

test "a match that's all blank keeps its first item" {
  found = find([9, 0, 0, 0], 0)
  expect found.trim(span(1, 4)) == span(1, 2)
  expect found.trim(span(1, 2)) == span(1, 2)
}

test "trimming stops at the least size, and drops the blanks at the end first" {
  amounts: List<Int> = [0, 0, 5, -5, 0, 0]
  expect find_within(amounts, 0, least_size: 2).trim(span(0, 6)) == span(2, 4)
  expect find_within(amounts, 0, least_size: 3).trim(span(0, 6)) == span(1, 4)
  expect find_within(amounts, 0, least_size: 3).trim(span(2, 6)) == span(2, 5)
  expect find_within(amounts, 0, least_size: 5).trim(span(0, 6)) == span(0, 5)
  expect find_within(amounts, 0, least_size: 6).trim(span(0, 6)) == span(0, 6)
  expect find_within([0, 0, 5, -5, 0, 9], 0, least_size: 3).trim(span(0, 5)) == span(1, 4)
  expect find_within([0, 0, 0, 0], 0, least_size: 2).trim(span(1, 4)) == span(1, 3)
}

test "trimming and every other call keep to both limits, with two quantities" {
  rows: List<List<Int>> = [[2, 1], [0, 0], [1, 1], [3, 2], [0, 0], [-1, 0], [1, 0]]
  found = find_rows_within(rows, [3, 2], least_size: 2, most_size: 3)
  expect found.iter().list() == [span(0, 3), span(3, 5)] and found.count() == 2
  expect found.longest() == span(0, 3) and found.shortest() == span(3, 5)
  expect found.trim(span(3, 5)) == span(3, 5)
  expect found.trim(span(3, 4)) is none
}

test "the longest within a most size can be trimmed, but a longer stretch can't" {
  found = find_within([0, 0, 0, 7, 0, -7, 0, 0], 0, most_size: 4)
  expect found.count() == 13 and found.longest() == span(2, 6)
  expect found.trim(span(2, 6)) == span(3, 6)
  expect found.trim(span(2, 7)) is none
}

test "a match for a negative target keeps a blank to have the least size" {
  found = find_within([0, -4, 0, -3, 0, 0, -7, 0], -7, least_size: 2, most_size: 4)
  expect found.iter().list() == [
    span(1, 4),
    span(0, 4),
    span(1, 5),
    span(5, 7),
    span(4, 7),
    span(6, 8),
    span(5, 8),
    span(4, 8),
  ]
  expect found.most_disjoint() == [span(1, 4), span(5, 7)]
  expect found.trim(span(4, 8)) == span(5, 7)
  expect found.trim(span(6, 8)) == span(6, 8)
}
