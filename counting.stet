// What it means to count matches, and why following links counts them. This is all proof code.

import ./index { Index }
import ./limits { Limits }
import ./stretch { cancels, is_farthest, is_match, starts_differ_by_nothing }

// The number of matches that end at `end` and start before `until`.
pub spec fn matches_at(
  rows: [List<Int>],
  target: [Int],
  limits: Limits,
  end: Int,
  until: Int,
) -> Int {
  range_list(0, until).count(start => is_match(rows, target, limits, start, end))
}

// The number of matches that end before `until`.
pub spec fn matches_before(rows: [List<Int>], target: [Int], limits: Limits, until: Int) -> Int {
  range_list(0, until).sum(end => matches_at(rows, target, limits, end, end))
}

// The number of stretches that cancel, end at `end` and start before `until`.
pub spec fn cancels_at(rows: [List<Int>], quantities: Int, end: Int, until: Int) -> Int {
  range_list(0, until).count(start => cancels(rows, quantities, start, end))
}

// If `link` is the last start before `until` that matches, those after it add nothing to the count.
pub proof fn matches_by_link(
  rows: [List<Int>],
  target: [Int],
  limits: Limits,
  end: Int,
  until: Int,
  link: Size?,
) {
  require 0 <= until
  require if link is some(start) { start < until and is_match(rows, target, limits, start, end) }
  require every start in 0..until {
    if is_match(rows, target, limits, start, end) { link is some(last) and start <= last }
  }

  claim if link is some(start) {
    matches_at(rows, target, limits, end, until) == matches_at(rows, target, limits, end, start + 1)
  } else {
    matches_at(rows, target, limits, end, until) == 0
  }
}

// The same, for the Index's own link at `end`.
pub proof fn matches_by_nearest(index: Index, end: Int) {
  require 0 <= end < index.nearest_start.size

  claim matches_at(index.rows, index.target, index.limits, end, end)
    == if index.nearest_start[end] is some(nearest) {
      matches_at(index.rows, index.target, index.limits, end, nearest + 1)
    } else {
      0
    }

  matches_by_link(index.rows, index.target, index.limits, end, end, index.nearest_start[end])
}

// The matches at `end` that start before `nearest` are one for each stretch that cancels and ends
// at `nearest`, less those that reach back past `farthest`. That needn't be given at an early end.
pub proof fn matches_between(index: Index, end: Int, nearest: Int, farthest: Size?) {
  spec rows = index.rows
  spec target = index.target
  spec limits = index.limits

  require is_match(rows, target, limits, nearest, end)
  require if farthest is some(first) {
    is_farthest(rows, target, limits, first, end)
  } else {
    end < limits.most
  }

  spec too_long = if farthest is some(first) {
    cancels_at(rows, target.size, first, first)
  } else {
    0
  }

  claim matches_at(rows, target, limits, end, nearest)
    == cancels_at(rows, target.size, nearest, nearest) - too_long

  starts_differ_by_nothing(rows, target, nearest, end)
  spec from = farthest else 0
  if farthest is some(first) {
    starts_differ_by_nothing(rows, target, first, end)
    prove every at in 0..first + 1 {
      cancels_at(rows, target.size, nearest, at) == cancels_at(rows, target.size, first, at)
    }
  }

  prove every at in from..nearest + 1 {
    matches_at(rows, target, limits, end, at)
      == cancels_at(rows, target.size, nearest, at) - too_long
  }
}

// If `link` is the last start that cancels at `end`, the stretches that do are that one, and one
// for each that ends there.
pub proof fn cancels_by_link(rows: [List<Int>], quantities: Int, end: Int, link: Size?) {
  require 0 <= end
  require if link is some(start) { cancels(rows, quantities, start, end) }
  require every start in 0..end {
    if cancels(rows, quantities, start, end) { link is some(last) and start <= last }
  }

  claim cancels_at(rows, quantities, end, end)
    == if link is some(start) { cancels_at(rows, quantities, start, start) + 1 } else { 0 }

  if link is some(start) {
    prove every at in 0..start {
      cancels(rows, quantities, at, end) == cancels(rows, quantities, at, start)
    }

    prove every at in start + 1..end + 1 {
      cancels_at(rows, quantities, end, at) == cancels_at(rows, quantities, end, start) + 1
    }
  }
}
