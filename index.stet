// Indexes a list's running totals.
//
// A stretch reaches the target exactly when the running totals at its two ends differ by the
// target. So for each boundary, it's enough to know the nearest start that reaches the target, and
// the previous boundary that has the same running totals. Following the second link from the first
// visits every start that matches. With limits, the first link skips the starts that are too near,
// and the walk ends at one that's too far.

import ./counting { cancels_at }
import ./limits { Limits, no_limits }
import ./narrowing
import ./stretch {
  Stretch, cancels, is_blank_row, is_farthest, is_match, reaches, starts_differ_by_nothing,
}

// Each of the two lists of links has an entry for every boundary.
pub type Index {
  // Where the shortest match that ends at the boundary starts, or none if no match ends there.
  pub readonly nearest_start: List<Size?>,

  // The last earlier boundary that has the same running totals, or none if there isn't one.
  pub readonly previous_equal: List<Size?>,

  // What a match adds up to, with a number for each quantity.
  pub readonly target: List<Int>,

  // The sizes that a match may have.
  pub readonly limits: Limits,

  // Each item's amounts. Only claims can read them, so they take no memory.
  pub readonly rows: ProofOnly<List<List<Int>>>,
}
  claim @nearest_start.size == @rows.size + 1 and @previous_equal.size == @rows.size + 1
  claim every row in @rows { row.size == @target.size }
  claim are_nearest_starts(@nearest_start, @rows, @target, @limits)
  claim are_previous_equals(@previous_equal, @rows, @target.size)

// Each link is to the last start that makes a match, and is only none if no start does.
pub spec fn are_nearest_starts(
  links: [Size?],
  rows: [List<Int>],
  target: [Int],
  limits: Limits,
) -> Bool {
  (every end, link in links {
    if link is some(start) { is_match(rows, target, limits, start, end) }
  })
    and every end, link in links {
      every start in 0..end {
        if is_match(rows, target, limits, start, end) { link is some(nearest) and start <= nearest }
      }
    }
}

// Each link is to the last start from which the rows cancel, and is only none if they never do.
pub spec fn are_previous_equals(links: [Size?], rows: [List<Int>], quantities: Int) -> Bool {
  (every end, link in links {
    if link is some(start) { cancels(rows, quantities, start, end) }
  })
    and every end, link in links {
      every start in 0..end {
        if cancels(rows, quantities, start, end) { link is some(nearest) and start <= nearest }
      }
    }
}

// An index with no limits.
pub fn Index.new(
  take nearest_start: List<Size?>,
  take previous_equal: List<Size?>,
  take target: List<Int>,
  take rows: ProofOnly<List<List<Int>>>,
) -> Index {
  proved require nearest_start.size == rows.size + 1 and previous_equal.size == rows.size + 1
  proved require every row in rows { row.size == target.size }
  proved require are_nearest_starts(nearest_start, rows, target, no_limits)
  proved require are_previous_equals(previous_equal, rows, target.size)

  Index { nearest_start, previous_equal, target, limits: no_limits, rows }
}

// The same index, for just the matches that are within the limits.
pub fn Index.within(take self, limits: Limits) -> Index {
  proved require @limits == no_limits
  claim result.rows == old @rows and result.target == old @target and result.limits == limits

  groups = @first_equal_boundaries()
  proof starts_share_a_group(self, groups)
  nearest_start = narrowing.nearest_starts(@nearest_start, groups, limits)
  Index { ..self, nearest_start, limits }
}

// Item i is where the longest match that ends at `i + @limits.most` starts, if any match ends
// there. It's empty for a list that's shorter than the limit, so it costs nothing without one.
pub fn Index.farthest_starts(self) -> List<Size?> {
  claim result.size == max(@nearest_start.size - @limits.most, 0)
  claim every at, farthest in result {
    end = at + @limits.most
    if @nearest_start[end] is not none {
      farthest is some(start) and is_farthest(@rows, @target, @limits, start, end)
    }
  }

  if @limits.most >= @nearest_start.size { return [] }
  groups = @first_equal_boundaries()
  proof starts_share_a_group(self, groups)
  narrowing.farthest_starts(@nearest_start, groups, @limits.most)
}

// The starts that reach the target at an end are just those in the same group as its link.
proof fn starts_share_a_group(index: Index, groups: [Size]) {
  require groups.size == index.rows.size + 1
  require every boundary, first in groups {
    is_first_equal(index.rows, index.target.size, first, boundary)
  }

  claim narrowing.are_grouped(index.nearest_start, groups)
  claim every end, link in index.nearest_start {
    every start in 0..end {
      if link is some(member) {
        reaches(index.rows, index.target, start, end) == (groups[start] == groups[member])
      }
    }
  } by {
    if link is some(member) {
      groups_cancel(index.rows, index.target.size, groups, min(start, member), max(start, member))
    }
  }
}

// Two boundaries are in the same group exactly when the rows between them cancel.
proof fn groups_cancel(rows: [List<Int>], quantities: Int, groups: [Size], start: Int, end: Int) {
  require 0 <= start <= end <= rows.size and groups.size == rows.size + 1
  require is_first_equal(rows, quantities, groups[start], start)
  require is_first_equal(rows, quantities, groups[end], end)

  claim (groups[start] == groups[end]) == (start == end or cancels(rows, quantities, start, end))
}

// Whether the stretch is a match. It only follows the links that are inside it.
pub fn Index.has_match(self, one: Stretch) -> Bool {
  claim result == is_match(@rows, @target, @limits, one.start, one.end)

  Stretch { start, end } = one
  if end >= @nearest_start.size or one.size() > @limits.most { return false }
  var link = @nearest_start[end]
  while link is some(later) and later > start {
    invariant if link is some(at) {
      reaches(@rows, @target, at, end) and end - at >= @limits.least
    }

    invariant if is_match(@rows, @target, @limits, start, end) { link is some(at) and start <= at }
    decreases link else -1

    proof starts_differ_by_nothing(@rows, @target, later, end)
    link = @previous_equal[later]
  }

  link == start
}

// Whether the item is zero in every quantity, and so leaves the running totals as they were.
pub fn Index.is_blank(self, item: Size) -> Bool {
  proved require item + 1 < @previous_equal.size
  claim result == is_blank_row(@rows, item)

  @previous_equal[item + 1] == item
}

// For each boundary, the number of earlier ones that have the same running totals.
pub fn Index.earlier_equal_counts(self) -> List<Size> {
  claim result.size == @previous_equal.size
  claim every end, count in result { count == cancels_at(@rows, @target.size, end, end) }

  var counts = List<Size>()
  for boundary, link in @previous_equal {
    proof counting.cancels_by_link(@rows, @target.size, boundary, link)
    counts.push(if link is some(previous) { counts[previous] + 1 } else { 0 })
  }

  counts
}

// For each boundary, the first one that has the same running totals, which may be itself.
pub fn Index.first_equal_boundaries(self) -> List<Size> {
  claim result.size == @previous_equal.size
  claim every boundary, first in result { is_first_equal(@rows, @target.size, first, boundary) }

  var firsts = List<Size>()
  for boundary, link in @previous_equal {
    invariant firsts.size == boundary
    invariant every earlier, first in firsts { is_first_equal(@rows, @target.size, first, earlier) }

    firsts.push(if link is some(previous) { firsts[previous] } else { boundary })
  }

  firsts
}

pub spec fn is_first_equal(rows: [List<Int>], quantities: Int, first: Int, boundary: Int) -> Bool {
  (first == boundary or cancels(rows, quantities, first, boundary))
    and every start in 0..first { not cancels(rows, quantities, start, boundary) }
}
