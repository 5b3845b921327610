// Every call on long lists whose answers are known. A test may only take so many steps, so a call
// that went back over the list for each item would fail here, however fast the machine is.

import stretches { Cancellation }
import ./helpers { cancel, cancel_within, find, find_within, span }

const size = 200_000
const half = size / 2

test "when every stretch matches" {
  zeros = List.filled(size, 0)
  singles = List.filled_by(size, at => span(at, at + 1))
  found = find(zeros, 0)
  expect found.count() == size * (size + 1) / 2
  expect found.longest() == span(0, size)
  expect found.shortest() == span(0, 1)
  expect found.most_disjoint() == singles
  expect stretches.cut_out(zeros, singles).is_empty()
  expect cancel(zeros) == Cancellation { removed: singles, remaining: [] }

  // There are twenty billion. The first 500,500 of them are those that end by item 1,000.
  expect found.iter().get(500_499) == span(0, 1000)
}

test "when no stretch matches, and no running total repeats" {
  ones = List.filled(size, 1)
  found = find(ones, 0)
  expect found.count() == 0 and found.iter().first() is none
  expect found.longest() is none and found.shortest() is none
  expect found.most_disjoint().is_empty()
  expect cancel(ones) == Cancellation { removed: [], remaining: ones }
}

test "when the matches are long, and all overlap" {
  found = find(List.filled(size, 1), half + 1)
  expect found.count() == half
  expect found.iter().list() == List.filled_by(half, at => span(at, at + half + 1))
  expect found.longest() == span(0, half + 1) and found.shortest() == span(0, half + 1)
  expect found.most_disjoint() == [span(0, half + 1)]
}

test "when each match is nested in the next, and the running totals need more than 64 bits" {
  amounts = List.filled(half, 1 << 62) + List.filled(half, -(1 << 62))
  found = find(amounts, 0)
  expect found.count() == half
  expect found.iter().list() == List.filled_by(half, at => span(half - at - 1, half + at + 1))
  expect found.longest() == span(0, size)
  expect found.shortest() == span(half - 1, half + 1)
  expect found.most_disjoint() == [span(half - 1, half + 1)]
  expect cancel(amounts) == Cancellation { removed: [span(0, size)], remaining: [] }
}

test "when an item stays between each match and the next" {
  amounts = List.filled_by(size, at => if at % 2 == 0 { 1 } else { 0 })
  zeros = List.filled_by(half, at => span(2 * at + 1, 2 * at + 2))
  ones = List.filled(half, 1)
  found = find(amounts, 0)
  expect found.iter().list() == zeros and found.most_disjoint() == zeros
  expect stretches.cut_out(amounts, zeros) == ones
  expect cancel(amounts) == Cancellation { removed: zeros, remaining: ones }
}

test "when it's the quantities that are many, and only the last one differs" {
  lasts: List<Int> = [1, 2, -2, 4]
  found = stretches.find(lasts, ending_in(0), last => ending_in(last))
  expect found.iter().list() == [span(1, 3)]
  expect stretches.cancel(lasts, last => ending_in(last)).remaining == [1, 4]
}

fn ending_in(last: Int) -> List<Int> { List.filled(size, 0) + [last] }

// These three can't use the helper, since it passes none for a limit that's left out.
test "when the most size is left out of the call" {
  found = stretches.find_within(List.filled(size, 0), [0], amount => [amount], least_size: 2)
  expect found.count() == 19_999_900_000
  expect found.longest() == span(0, size) and found.shortest() == span(0, 2)
}

test "when the least size is left out of the call" {
  found = stretches.find_within(List.filled(size, 0), [0], amount => [amount], most_size: 2)
  expect found.count() == 399_999
  expect found.longest() == span(0, 2) and found.shortest() == span(0, 1)
}

test "when both limits are left out of the call" {
  found = stretches.find_within(List.filled(size, 0), [0], amount => [amount])
  expect found.count() == 20_000_100_000
  expect found.longest() == span(0, size) and found.shortest() == span(0, 1)
}

test "when both limits shut out billions of matches" {
  zeros = List.filled(size, 0)
  found = find_within(zeros, 0, least_size: half, most_size: half + 1)
  expect found.count() == 2 * half + 1 and found.iter().count() == 2 * half + 1
  expect found.longest() == span(0, half + 1) and found.shortest() == span(0, half)
  expect found.most_disjoint() == [span(0, half), span(half, size)]
}

test "when the limit shuts out all but the innermost of the nested matches" {
  amounts = List.filled(half, 1 << 62) + List.filled(half, -(1 << 62))
  innermost = span(half - 1, half + 1)
  found = find_within(amounts, 0, most_size: 3)
  expect found.count() == 1 and found.iter().list() == [innermost] and found.longest() == innermost
  expect cancel_within(amounts, most_size: 3).removed == [innermost]
}

test "when every stretch that meets the target is too short or too long" {
  alternating = List.filled_by(size, at => if at % 2 == 0 { 1 } else { -1 })
  found = find_within(alternating, 0, least_size: half + 1, most_size: half + 1)
  expect found.count() == 0 and found.iter().first() is none
  expect found.longest() is none and found.shortest() is none
  expect found.most_disjoint().is_empty()
}

test "when each of many short matches is trimmed, inside one long run of blanks" {
  found = find(List.filled(size, 0), 0)
  expect found.trim(span(0, size)) == span(0, 1)
  for at in 0..size - 2 { expect found.trim(span(at, at + 3)) == span(at, at + 1) }
}

test "when each match of a long listing is trimmed, with limits" {
  // Every other item is a 7, so each is in four matches: with a blank on either side, or without.
  amounts = List.filled_by(size + 1, at => 7 * (at % 2))
  found = stretches.find_within(amounts, [7], amount => [amount], most_size: 3)
  expect found.iter().map(one => found.trim(one) else panic("a listed match wasn't trimmed"))
    == List.filled_by(4 * half, at => span(at / 4 * 2 + 1, at / 4 * 2 + 2))
}

test "when each stretch that's trimmed isn't a match, but ends where many do" {
  found = find(List.filled_by(size, at => if at % 2 == 0 { 1 } else { -1 }), 0)
  for at in 0..size { expect found.trim(span(at, at + 3)) is none }
}
