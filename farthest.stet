// Finds where the longest match that ends at each boundary starts.
//
// An end is *early* if fewer items than the most size come before it. No start is too far from it,
// so the farthest is the first boundary of the nearest start's group (see grouping.stet). Only the
// other, *late* ends take a sweep of their own, and with no most size there are none.

import ./grouping { are_grouped, is_first_equal }
import ./index { Index }
import ./stretch { is_farthest }

// The first end that's late, or the number of boundaries if none is.
pub fn first_late_end(index: Index) -> Size { min(index.limits.most, index.nearest_start.size) }

pub type FarthestStarts {
  pub readonly index: read Index,
  groups: List<Size>,

  // The answers for the late ends. Item i is for the end at `i + most`, and is only read if a
  // match ends there.
  at_late_ends: List<Size>,
}
  claim @groups.size == @index.nearest_start.size
  claim every boundary, first in @groups {
    is_first_equal(@index.rows, @index.target.size, first, boundary)
  }
  claim @at_late_ends.size == max(@index.nearest_start.size - @index.limits.most, 0)
  claim every at, start in @at_late_ends {
    end = at + @index.limits.most
    if @index.nearest_start[end] is not none {
      is_farthest(@index.rows, @index.target, @index.limits, start, end)
    }
  }

pub fn FarthestStarts.of(index: read Index) -> FarthestStarts {
  claim identical(result.index, index)

  groups = grouping.groups_of(index)
  proof grouping.starts_share_a_group(index, groups)
  at_late_ends = sweep_back(index.nearest_start, groups, index.limits.most)
  FarthestStarts { index, groups, at_late_ends }
}

// Where the longest match that ends at `end` starts, given that the shortest starts at `nearest`.
pub fn FarthestStarts.at(self, end: Size, nearest: Size) -> Size {
  // A user's `stet add` needs this to prove the indexes, even where `stet prove` can do without it.
  proved require end < @index.nearest_start.size and @index.nearest_start[end] == nearest
  claim is_farthest(@index.rows, @index.target, @index.limits, result, end)

  if end < @index.limits.most { @groups[nearest] } else { @at_late_ends[end - @index.limits.most] }
}

// Item i is for the end at `i + most`. It's the first start from i on that's in the group of that
// end's link, if it has one. The sweep keeps the last boundary that it met in each group, so it
// never steps over the starts that are too far.
fn sweep_back(links: [Size?], groups: [Size], most: Int) -> List<Size> {
  proved require are_grouped(links, groups) and 0 <= most
  claim result.size == max(links.size - most, 0)
  claim every from, found in result {
    if links[from + most] is some(member) and member >= from {
      is_first_in_group(found, groups, groups[member], from)
    }
  }

  if most >= links.size { return [] }
  var earliest = List<Size?>.filled(groups.size, none)
  var farthest = List<Size>.filled(links.size - most, 0)
  for start in reverse 0..groups.size {
    invariant every group, found in earliest { is_first_in_group(found, groups, group, start) }

    earliest[groups[start]] = start
    if start < farthest.size
        and links[start + most] is some(member)
        and earliest[groups[member]] is some(first) {
      farthest[start] = first
    }
  }

  farthest
}

// `found` is the group's first boundary from `from` on, or none if it has none there.
spec fn is_first_in_group(found: Size?, groups: [Size], group: Int, from: Int) -> Bool {
  (if found is some(first) { from <= first < groups.size and groups[first] == group })
    and every boundary, its_group in groups {
      if boundary >= from and its_group == group { found is some(first) and first <= boundary }
    }
}
