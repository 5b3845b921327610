// What it means to count matches, and why following links counts them. This is all proof code.

import ./limits { Limits }
import ./stretch { cancels, is_match, starts_differ_by_nothing }

// The number of matches that end at `end` and start before `limit`.
pub spec fn matches_at(
  rows: [List<Int>],
  target: [Int],
  limits: Limits,
  end: Int,
  limit: Int,
) -> Int {
  range_list(0, limit).count(start => is_match(rows, target, limits, start, end))
}

// The number of matches that end before `limit`.
pub spec fn matches_before(rows: [List<Int>], target: [Int], limits: Limits, limit: Int) -> Int {
  range_list(0, limit).sum(end => matches_at(rows, target, limits, end, end))
}

// The number of stretches that cancel, end at `end` and start before `limit`.
pub spec fn cancels_at(rows: [List<Int>], quantities: Int, end: Int, limit: Int) -> Int {
  range_list(0, limit).count(start => cancels(rows, quantities, start, end))
}

// If `link` is the last start before `limit` that matches, the matches are that one, and one for
// each stretch that cancels and ends there.
pub proof fn matches_by_link(
  rows: [List<Int>],
  target: [Int],
  limits: Limits,
  end: Int,
  limit: Int,
  link: Size?,
) {
  require 0 <= limit
  require if link is some(start) { start < limit and is_match(rows, target, limits, start, end) }
  require every start in 0..limit {
    if is_match(rows, target, limits, start, end) { link is some(last) and start <= last }
  }

  claim if link is some(start) {
    matches_at(rows, target, limits, end, limit) == matches_at(rows, target, limits, end, start + 1)
      and matches_at(rows, target, limits, end, limit)
        == cancels_at(rows, target.size, start, start) + 1
  } else {
    matches_at(rows, target, limits, end, limit) == 0
  }

  if link is some(start) {
    starts_differ_by_nothing(rows, target, start, end)

    prove every at in start + 1..limit + 1 {
      matches_at(rows, target, limits, end, at) == matches_at(rows, target, limits, end, start) + 1
    }
  }
}

// The same, for the stretches that cancel.
pub proof fn cancels_by_link(rows: [List<Int>], quantities: Int, end: Int, link: Size?) {
  require 0 <= end
  require if link is some(start) { cancels(rows, quantities, start, end) }
  require every start in 0..end {
    if cancels(rows, quantities, start, end) { link is some(last) and start <= last }
  }

  claim cancels_at(rows, quantities, end, end)
    == if link is some(start) { cancels_at(rows, quantities, start, start) + 1 } else { 0 }

  if link is some(start) {
    prove every at in 0..start {
      cancels(rows, quantities, at, end) == cancels(rows, quantities, at, start)
    }

    prove every at in start + 1..end + 1 {
      cancels_at(rows, quantities, end, at) == cancels_at(rows, quantities, end, start) + 1
    }
  }
}
