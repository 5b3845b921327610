// Sorts an Index's boundaries into groups.
//
// Boundaries that have the same running totals form a *group*, which is named by the first of them.
// All the starts that reach the target at one end are in one group, so a link to any of them says
// which. A boundary's *rank* is the number of earlier ones in its group.

import ./counting { cancels_at }
import ./index { Index }
import ./stretch { cancels, reaches }

// Each boundary's group.
pub fn groups_of(index: Index) -> List<Size> {
  claim result.size == index.previous_equal.size
  claim every boundary, first in result {
    is_first_equal(index.rows, index.target.size, first, boundary)
  }

  var groups = List<Size>()
  for boundary, link in index.previous_equal {
    invariant groups.size == boundary
    invariant every earlier, first in groups {
      is_first_equal(index.rows, index.target.size, first, earlier)
    }

    groups.push(if link is some(previous) { groups[previous] } else { boundary })
  }

  groups
}

// Each boundary's rank.
pub fn ranks_of(index: Index) -> List<Size> {
  claim result.size == index.previous_equal.size
  claim every end, rank in result { rank == cancels_at(index.rows, index.target.size, end, end) }

  var ranks = List<Size>()
  for boundary, link in index.previous_equal {
    proof counting.cancels_by_link(index.rows, index.target.size, boundary, link)
    ranks.push(if link is some(previous) { ranks[previous] + 1 } else { 0 })
  }

  ranks
}

// `first` is the first boundary that has the same running totals as `boundary`, and may be itself.
pub spec fn is_first_equal(rows: [List<Int>], quantities: Int, first: Int, boundary: Int) -> Bool {
  (first == boundary or cancels(rows, quantities, first, boundary))
    and every start in 0..first { not cancels(rows, quantities, start, boundary) }
}

// Each link is to a boundary, and each boundary has a group.
pub spec fn are_grouped(links: [Size?], groups: [Size]) -> Bool {
  links.size == groups.size
    and (every group in groups { group < groups.size })
    and every link in links {
      if link is some(member) { member < groups.size }
    }
}

// The starts that reach the target at an end are just those in the same group as its link.
pub proof fn starts_share_a_group(index: Index, groups: [Size]) {
  require groups.size == index.rows.size + 1
  require every boundary, first in groups {
    is_first_equal(index.rows, index.target.size, first, boundary)
  }

  claim are_grouped(index.nearest_start, groups)
  claim every end, link in index.nearest_start {
    every start in 0..end {
      if link is some(member) {
        reaches(index.rows, index.target, start, end) == (groups[start] == groups[member])
      }
    }
  } by {
    if link is some(member) {
      groups_cancel(index.rows, index.target.size, groups, min(start, member), max(start, member))
    }
  }
}

// Two boundaries are in the same group exactly when the rows between them cancel.
proof fn groups_cancel(rows: [List<Int>], quantities: Int, groups: [Size], start: Int, end: Int) {
  require 0 <= start <= end <= rows.size and groups.size == rows.size + 1
  require is_first_equal(rows, quantities, groups[start], start)
  require is_first_equal(rows, quantities, groups[end], end)

  claim (groups[start] == groups[end]) == (start == end or cancels(rows, quantities, start, end))
}
