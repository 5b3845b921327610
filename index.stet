// Indexes a list's running totals.
//
// A stretch reaches the target exactly when the running totals at its two ends differ by the
// target. So for each boundary, it's enough to know the nearest start that reaches the target, and
// the previous boundary that has the same running totals. Following the second link from the first
// visits every start that matches. With limits, the first link skips the starts that are too near,
// and the walk ends at one that's too far.

import ./counting { cancels_at }
import ./limits { Limits, no_limits }
import ./narrowing
import ./stretch {
  Stretch, cancels, is_blank_row, is_farthest, is_match, reaches, starts_differ_by_nothing, total,
}

// Why a list or a target was refused. `item` is a position in the list.
pub type Problem = no_quantities | wrong_amount_count(WrongAmountCount)
pub data WrongAmountCount { item: Size, expected: Size, found: Size }

pub Problem is Shown {
  fn text(self) -> Text {
    match self {
      :no_quantities => "there has to be at least one quantity"
      :wrong_amount_count(wrong) => "item {wrong.item} has {wrong.found.with_noun("amount", "amounts")}, and not {wrong.expected}"
    }
  }
}

// Both lists have an entry for each boundary.
pub type Index {
  pub readonly nearest_start: List<Size?>,
  pub readonly previous_equal: List<Size?>,
  pub readonly target: List<Int>,
  pub readonly limits: Limits,
  pub readonly rows: ProofOnly<List<List<Int>>>,
}
  claim @nearest_start.size == @rows.size + 1 and @previous_equal.size == @rows.size + 1
  claim every row in @rows { row.size == @target.size }
  claim every end, link in @nearest_start {
    if link is some(start) { is_match(@rows, @target, @limits, start, end) }
  }
  claim every end, link in @nearest_start {
    every start in 0..end {
      if is_match(@rows, @target, @limits, start, end) {
        link is some(nearest) and start <= nearest
      }
    }
  }
  claim every end, link in @previous_equal {
    if link is some(start) { cancels(@rows, @target.size, start, end) }
  }
  claim every end, link in @previous_equal {
    every start in 0..end {
      if cancels(@rows, @target.size, start, end) { link is some(nearest) and start <= nearest }
    }
  }

// The same index, for just the matches that are within the limits.
pub fn Index.within(take self, limits: Limits) -> Index {
  proved require @limits == no_limits
  claim result.rows == old @rows and result.target == old @target and result.limits == limits

  groups = @first_equal_boundaries()
  proof starts_share_a_group(self, groups)
  nearest_start = narrowing.nearest_starts(@nearest_start, groups, limits)
  Index { ..self, nearest_start, limits }
}

// Item i is where the longest match that ends at `i + @limits.most` starts, if any match ends
// there. It's empty for a list that's shorter than the limit, so it costs nothing without one.
pub fn Index.farthest_starts(self) -> List<Size?> {
  claim result.size == max(@nearest_start.size - @limits.most, 0)
  claim every at, farthest in result {
    end = at + @limits.most
    if @nearest_start[end] is not none {
      farthest is some(start) and is_farthest(@rows, @target, @limits, start, end)
    }
  }

  if @limits.most >= @nearest_start.size { return [] }
  groups = @first_equal_boundaries()
  proof starts_share_a_group(self, groups)
  narrowing.farthest_starts(@nearest_start, groups, @limits.most)
}

// The starts that reach the target at an end are just those in the same group as its link.
proof fn starts_share_a_group(index: Index, groups: [Size]) {
  require groups.size == index.rows.size + 1
  require every boundary, first in groups {
    is_first_equal(index.rows, index.target.size, first, boundary)
  }

  claim narrowing.are_grouped(index.nearest_start, groups)
  claim every end, link in index.nearest_start {
    every start in 0..end {
      if link is some(member) {
        reaches(index.rows, index.target, start, end) == (groups[start] == groups[member])
      }
    }
  } by {
    if link is some(member) {
      groups_cancel(index.rows, index.target.size, groups, min(start, member), max(start, member))
    }
  }
}

// Two boundaries are in the same group exactly when the rows between them cancel.
proof fn groups_cancel(rows: [List<Int>], quantities: Int, groups: [Size], start: Int, end: Int) {
  require 0 <= start <= end <= rows.size and groups.size == rows.size + 1
  require is_first_equal(rows, quantities, groups[start], start)
  require is_first_equal(rows, quantities, groups[end], end)

  claim (groups[start] == groups[end]) == (start == end or cancels(rows, quantities, start, end))
}

// Whether the stretch is a match. It only follows the links that are inside it.
pub fn Index.has_match(self, one: Stretch) -> Bool {
  claim result == is_match(@rows, @target, @limits, one.start, one.end)

  Stretch { start, end } = one
  if end >= @nearest_start.size or one.size() > @limits.most { return false }
  var link = @nearest_start[end]
  while link is some(later) and later > start {
    invariant if link is some(at) {
      reaches(@rows, @target, at, end) and end - at >= @limits.least
    }

    invariant if is_match(@rows, @target, @limits, start, end) { link is some(at) and start <= at }
    decreases link else -1

    proof starts_differ_by_nothing(@rows, @target, later, end)
    link = @previous_equal[later]
  }

  link == start
}

// Whether the item is zero in every quantity, and so leaves the running totals as they were.
pub fn Index.is_blank(self, item: Size) -> Bool {
  proved require item + 1 < @previous_equal.size
  claim result == is_blank_row(@rows, item)

  @previous_equal[item + 1] == item
}

// For each boundary, the number of earlier ones that have the same running totals.
pub fn Index.earlier_equal_counts(self) -> List<Size> {
  claim result.size == @previous_equal.size
  claim every end, count in result { count == cancels_at(@rows, @target.size, end, end) }

  var counts = List<Size>()
  for boundary, link in @previous_equal {
    proof counting.cancels_by_link(@rows, @target.size, boundary, link)
    counts.push(if link is some(previous) { counts[previous] + 1 } else { 0 })
  }

  counts
}

// For each boundary, the first one that has the same running totals, which may be itself.
pub fn Index.first_equal_boundaries(self) -> List<Size> {
  claim result.size == @previous_equal.size
  claim every boundary, first in result { is_first_equal(@rows, @target.size, first, boundary) }

  var firsts = List<Size>()
  for boundary, link in @previous_equal {
    invariant firsts.size == boundary
    invariant every earlier, first in firsts { is_first_equal(@rows, @target.size, first, earlier) }

    firsts.push(if link is some(previous) { firsts[previous] } else { boundary })
  }

  firsts
}

pub spec fn is_first_equal(rows: [List<Int>], quantities: Int, first: Int, boundary: Int) -> Bool {
  (first == boundary or cancels(rows, quantities, first, boundary))
    and every start in 0..first { not cancels(rows, quantities, start, boundary) }
}

// Builds an Index one row at a time, so that the rows never have to be stored.
//
// Running totals are i128s, which no list of Ints can overflow.
pub type Builder {
  pub readonly target: List<Int>,
  totals: List<i128>,
  latest_boundary: Map<List<i128>, Size>,
  nearest_start: List<Size?>,
  previous_equal: List<Size?>,
  pub readonly rows: ProofOnly<List<List<Int>>>,
  history: ProofOnly<List<List<i128>>>,
}
  claim @history.size == @rows.size + 1 and @totals == @history[@rows.size]
  claim @nearest_start.size == @history.size and @previous_equal.size == @history.size
  claim every row in @rows { row.size == @target.size }
  claim is_history(@history, @rows, @target.size)
  claim every sum in @totals {
    @rows.size * Int.min_value() <= sum <= @rows.size * Int.max_value()
  }
  claim has_latest_boundaries(@latest_boundary, @history)
  claim every end, link in @nearest_start { is_nearest_start(link, @history, @target, end) }
  claim every end, link in @previous_equal { is_previous_equal(link, @history, end) }

pub fn Builder.new(target: [Int]) -> Builder fails Problem {
  claim fails == target.is_empty()
  claim if succeeds { result.target == target and result.rows.is_empty() }

  if target.is_empty() { fail :no_quantities }
  totals = List.filled(target.size, i128(0))
  var latest_boundary = Map<List<i128>, Size>()
  latest_boundary[totals] = 0
  Builder {
    target,
    totals,
    latest_boundary,
    nearest_start: [none],
    previous_equal: [none],
    rows: proof_only([]),
    history: proof_only([totals]),
  }
}

pub fn Builder.add(edit self, row: List<Int>) fails Problem {
  claim fails == (row.size != old @target.size)
  claim if fails {
    fails :wrong_amount_count(wrong)
      and wrong.item == (old @rows).size
      and wrong.expected == @target.size
      and wrong.found == row.size
  }

  claim @target == old @target
  claim if succeeds { @rows == old @rows + [row] }

  boundary = @nearest_start.size
  if row.size != @target.size {
    fail :wrong_amount_count(WrongAmountCount {
      item: boundary - 1,
      expected: @target.size,
      found: row.size,
    })
  }

  totals = List.filled_by(row.size, quantity => @totals[quantity] + row[quantity])
  wanted = List.filled_by(row.size, quantity => totals[quantity] - @target[quantity])

  // The lookup comes before this boundary is entered, or an empty stretch would reach zero.
  @nearest_start.push(@latest_boundary.get(wanted))
  @previous_equal.push(@latest_boundary.put(totals, boundary))
  @rows = proof_only(@rows + [row])
  @history = proof_only(@history + [totals])
  @totals = totals
}

pub fn Builder.finish(take self) -> Index {
  claim result.rows == old @rows and result.target == old @target and result.limits == no_limits

  Index {
    nearest_start: @nearest_start,
    previous_equal: @previous_equal,
    target: @target,
    limits: no_limits,
    rows: @rows,
  }
}

// `history` has the running totals at each boundary.
spec fn is_history(history: [List<i128>], rows: [List<Int>], quantities: Int) -> Bool {
  history.size == rows.size + 1 and every boundary, totals in history {
    totals.size == quantities
      and every quantity in 0..quantities { totals[quantity] == total(rows[..boundary], quantity) }
  }
}

spec fn has_latest_boundaries(latest: Map<List<i128>, Size>, history: [List<i128>]) -> Bool {
  (every totals, boundary in latest { boundary < history.size and history[boundary] == totals })
    and every boundary, totals in history {
      latest.get(totals) is some(found) and boundary <= found
    }
}

spec fn differs_by(before: [i128], after: [i128], target: [Int]) -> Bool {
  before.size == target.size
    and after.size == target.size
    and every quantity in 0..target.size { after[quantity] - before[quantity] == target[quantity] }
}

spec fn is_nearest_start(link: Size?, history: [List<i128>], target: [Int], end: Int) -> Bool {
  0 <= end < history.size
    and (if link is some(start) {
      start < end and differs_by(history[start], history[end], target)
    })
    and every start in 0..end {
      if differs_by(history[start], history[end], target) { link is some(found) and start <= found }
    }
}

spec fn is_previous_equal(link: Size?, history: [List<i128>], end: Int) -> Bool {
  0 <= end < history.size
    and (if link is some(start) { start < end and history[start] == history[end] })
    and every start in 0..end {
      if history[start] == history[end] { link is some(found) and start <= found }
    }
}
