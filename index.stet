// Indexes a list's running totals.
//
// A stretch reaches the target exactly when the running totals at its two ends differ by the
// target. So for each boundary, it's enough to know the nearest start that reaches the target, and
// the previous boundary that has the same running totals. Following the second link from the first
// visits every start that matches. With limits, the first link skips the starts that are too near,
// and the walk ends at one that's too far.

import ./limits { Limits, no_limits }
import ./stretch { Stretch, cancels, is_blank_row, is_match, reaches, starts_differ_by_nothing }

// Each of the two lists of links has an entry for every boundary.
pub type Index {
  // Where the shortest match that ends at the boundary starts, or none if no match ends there.
  pub readonly nearest_start: List<Size?>,

  // The last earlier boundary that has the same running totals, or none if there isn't one.
  pub readonly previous_equal: List<Size?>,

  // What a match adds up to, with a number for each quantity.
  pub readonly target: List<Int>,

  // The sizes that a match may have.
  pub readonly limits: Limits,

  // Each item's amounts. Only claims can read them, so they take no memory.
  pub readonly rows: ProofOnly<List<List<Int>>>,
}
  claim @nearest_start.size == @rows.size + 1 and @previous_equal.size == @rows.size + 1
  claim every row in @rows { row.size == @target.size }
  claim are_nearest_starts(@nearest_start, @rows, @target, @limits)
  claim are_previous_equals(@previous_equal, @rows, @target.size)

// Each link is to the last start that makes a match, and is only none if no start does.
pub spec fn are_nearest_starts(
  links: [Size?],
  rows: [List<Int>],
  target: [Int],
  limits: Limits,
) -> Bool {
  (every end, link in links {
    if link is some(start) { is_match(rows, target, limits, start, end) }
  })
    and every end, link in links {
      every start in 0..end {
        if is_match(rows, target, limits, start, end) { link is some(nearest) and start <= nearest }
      }
    }
}

// Each link is to the last start from which the rows cancel, and is only none if they never do.
pub spec fn are_previous_equals(links: [Size?], rows: [List<Int>], quantities: Int) -> Bool {
  (every end, link in links {
    if link is some(start) { cancels(rows, quantities, start, end) }
  })
    and every end, link in links {
      every start in 0..end {
        if cancels(rows, quantities, start, end) { link is some(nearest) and start <= nearest }
      }
    }
}

// An index with no limits.
pub fn Index.new(
  take nearest_start: List<Size?>,
  take previous_equal: List<Size?>,
  take target: List<Int>,
  take rows: ProofOnly<List<List<Int>>>,
) -> Index {
  proved require nearest_start.size == rows.size + 1 and previous_equal.size == rows.size + 1
  proved require every row in rows { row.size == target.size }
  proved require are_nearest_starts(nearest_start, rows, target, no_limits)
  proved require are_previous_equals(previous_equal, rows, target.size)

  Index { nearest_start, previous_equal, target, limits: no_limits, rows }
}

// The same index with other limits, and the links that go with those.
pub fn Index.with_limits(take self, limits: Limits, take nearest_start: List<Size?>) -> Index {
  proved require nearest_start.size == @rows.size + 1
  proved require are_nearest_starts(nearest_start, @rows, @target, limits)

  Index { ..self, nearest_start, limits }
}

// Whether the stretch is a match. It only follows the links that are inside it.
pub fn Index.has_match(self, one: Stretch) -> Bool {
  claim result == is_match(@rows, @target, @limits, one.start, one.end)

  Stretch { start, end } = one
  if end >= @nearest_start.size or one.size() > @limits.most { return false }
  var link = @nearest_start[end]
  while link is some(later) and later > start {
    invariant if link is some(at) {
      reaches(@rows, @target, at, end) and end - at >= @limits.least
    }

    invariant if is_match(@rows, @target, @limits, start, end) { link is some(at) and start <= at }
    decreases link else -1

    proof starts_differ_by_nothing(@rows, @target, later, end)
    link = @previous_equal[later]
  }

  link == start
}

// Whether the item is zero in every quantity, and so leaves the running totals as they were.
pub fn Index.is_blank(self, item: Size) -> Bool {
  proved require item + 1 < @previous_equal.size
  claim result == is_blank_row(@rows, item)

  @previous_equal[item + 1] == item
}
