// Chooses the stretches to remove so that as few items as possible are left unexplained.

part proofs/canceling

import ./index { Index }
import ./stretch { Stretch, are_in_order, cancels, outside, total }

// The stretches of up to `most` rows that cancel and together cover the most rows, from first to
// last.
pub fn self_canceling(index: Index, most: Int) -> List<Stretch> {
  claim is_best_cancellation(index.rows, index.target.size, most, result)
  claim keeps_later_rows(index.rows, index.target.size, most, result)
  claim none_could_be_split(index.rows, index.target.size, result)

  fewest = fewest_left(index, most)
  var removed = List<Stretch>(), end: Size = fewest.size - 1
  while end > 0 {
    invariant cuts(index, most, fewest, fewest.size - 1)
      == cuts(index, most, fewest, end) + removed.reversed()
    decreases end

    // Where it makes no difference, the later item stays, so that earlier ones cancel first.
    if shortest_cut(index, most, end) is some(start) and fewest[start] <= fewest[end - 1] {
      removed.push(Stretch { start, end })
      end = start
    } else {
      end -= 1
    }
  }

  removed.reverse()
  proof cuts_are_best(index, most, fewest)
  proof cuts_keep_later_rows(index, most, fewest)
  removed
}

// For each boundary, the fewest of the rows before it that can be left. Only the shortest stretch
// that cancels has to be tried, since a longer one is just several of those in a row.
fn fewest_left(index: Index, most: Int) -> List<Size> {
  claim result.size == index.previous_equal.size and follows_links(index, most, result)

  var fewest: List<Size> = [0]
  for end in 1..index.previous_equal.size {
    if_kept = fewest[end - 1] + 1
    fewest.push(
      if shortest_cut(index, most, end) is some(start) {
        min(fewest[start], if_kept)
      } else {
        if_kept
      }
    )
  }

  fewest
}

// Where the shortest stretch that cancels and ends at `end` starts, unless even that is too long.
fn shortest_cut(index: Index, most: Int, end: Size) -> Size? {
  require end < index.previous_equal.size

  start = try index.previous_equal[end]
  if end - start <= most { start } else { none }
}

// These stretches are in order, don't overlap, have at most `most` rows each, and each add up to
// zero in every quantity.
pub spec fn all_cancel(
  rows: [List<Int>],
  quantities: Int,
  most: Int,
  stretches: [Stretch],
) -> Bool {
  are_in_order(stretches) and every one in stretches {
    cancels(rows, quantities, one.start, one.end) and one.end - one.start <= most
  }
}

pub spec fn is_best_cancellation(
  rows: [List<Int>],
  quantities: Int,
  most: Int,
  removed: [Stretch],
) -> Bool {
  left = outside(rows, removed, rows.size)
  all_cancel(rows, quantities, most, removed)
    // The totals haven't changed.
    and (every quantity in 0..quantities { total(left, quantity) == total(rows, quantity) })
    // No stretch that cancels and is within the limit is left whole.
    and (every start: Int, end: Int {
      if cancels(rows, quantities, start, end) and end - start <= most {
        overlaps(removed, start, end)
      }
    })
    // If the limit shuts nothing out, then nothing that's left cancels, even across a cut.
    and (if most >= rows.size {
      every start: Int, end: Int { not cancels(left, quantities, start, end) }
    })
    // No other choice leaves fewer.
    and every other: List<Stretch> {
      if all_cancel(rows, quantities, most, other) {
        left.size <= outside(rows, other, rows.size).size
      }
    }
}

// One of the stretches has a row that's in `start..end`.
pub spec fn overlaps(stretches: [Stretch], start: Int, end: Int) -> Bool {
  stretches.any(one => one.start < end and start < one.end)
}

// The row at this position is in one of the stretches.
pub spec fn covers(stretches: [Stretch], at: Int) -> Bool {
  stretches.any(one => one.start <= at < one.end)
}

// `at` is the last position that just one of two choices removes, and that one is `first`.
pub spec fn is_last_to_remove(first: [Stretch], second: [Stretch], at: Int, until: Int) -> Bool {
  covers(first, at)
    and not covers(second, at)
    and every later in at + 1..until { covers(first, later) == covers(second, later) }
}

// Where another choice would leave as few rows, the last row that they differ on stays.
pub spec fn keeps_later_rows(
  rows: [List<Int>],
  quantities: Int,
  most: Int,
  removed: [Stretch],
) -> Bool {
  every other: List<Stretch>, at: Int {
    if all_cancel(rows, quantities, most, other)
        and is_last_to_remove(removed, other, at, rows.size) {
      outside(rows, removed, rows.size).size < outside(rows, other, rows.size).size
    }
  }
}

// Stretches that touch are kept apart: none is made of two that each cancel.
pub spec fn none_could_be_split(rows: [List<Int>], quantities: Int, removed: [Stretch]) -> Bool {
  every one in removed {
    every middle in one.start + 1..one.end { not cancels(rows, quantities, middle, one.end) }
  }
}
