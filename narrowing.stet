// Finds where the matches that end at each boundary start, if they can't be too short or too long.
//
// Each sweep goes over the boundaries once, and keeps the last that it met in each group, as
// grouping.stet defines those. So neither ever steps over the starts that a limit shuts out.

import ./grouping { are_grouped }
import ./index { Index }
import ./limits { Limits, no_limits }

// The same index, for just the matches that are within the limits.
pub fn within(take index: Index, limits: Limits) -> Index {
  proved require index.limits == no_limits
  claim result.rows == old index.rows
    and result.target == old index.target
    and result.limits == limits

  groups = grouping.groups_of(index)
  proof grouping.starts_share_a_group(index, groups)
  nearest_start = nearest_starts(index.nearest_start, groups, limits)
  index.with_limits(limits, nearest_start)
}

// For each end, the nearest start in its link's group that's within the limits, if there is one.
fn nearest_starts(links: [Size?], groups: [Size], limits: Limits) -> List<Size?> {
  proved require are_grouped(links, groups)
  claim result.size == links.size
  claim every end, found in result { is_nearest(found, links[end], groups, limits, end) }

  var latest = List<Size?>.filled(groups.size, none), nearest = List<Size?>()
  for end, link in links {
    invariant every group, found in latest {
      is_last_in_group(found, groups, group, end - limits.least)
    }

    if Size.of(end - limits.least) is some(start) { latest[groups[start]] = start }
    nearest.push(
      if link is some(member)
          and latest[groups[member]] is some(start)
          and end - start <= limits.most {
        start
      } else {
        none
      }
    )
  }

  nearest
}

// Item i is for the end at `i + most`. If that has a link, it's the first start from i on that's in
// the link's group. Earlier ends are left out, since no start is too far from them.
pub fn farthest_starts(links: [Size?], groups: [Size], most: Int) -> List<Size?> {
  proved require are_grouped(links, groups) and 0 <= most <= links.size
  claim result.size == links.size - most
  claim every from, found in result {
    if links[from + most] is some(member) { is_first_in_group(found, groups, groups[member], from) }
  }

  var earliest = List<Size?>.filled(groups.size, none)
  var farthest = List<Size?>.filled(links.size - most, none)
  for start in reverse 0..groups.size {
    invariant every group, found in earliest { is_first_in_group(found, groups, group, start) }

    earliest[groups[start]] = start
    if start < farthest.size and links[start + most] is some(member) {
      farthest[start] = earliest[groups[member]]
    }
  }

  farthest
}

// `found` is the last start that's in the link's group and within the limits, or none if none is.
spec fn is_nearest(found: Size?, link: Size?, groups: [Size], limits: Limits, end: Int) -> Bool {
  (if found is some(start) { is_allowed_start(start, link, groups, limits, end) })
    and every start in 0..end {
      if is_allowed_start(start, link, groups, limits, end) {
        found is some(last) and start <= last
      }
    }
}

spec fn is_allowed_start(
  start: Int,
  link: Size?,
  groups: [Size],
  limits: Limits,
  end: Int,
) -> Bool {
  link is some(member)
    and member < groups.size
    and 0 <= start < groups.size
    and groups[start] == groups[member]
    and limits.least <= end - start <= limits.most
}

// `found` is the group's last boundary before `until`, or none if it has none there.
spec fn is_last_in_group(found: Size?, groups: [Size], group: Int, until: Int) -> Bool {
  (if found is some(last) {
    last < until and last < groups.size and groups[last] == group
  })
    and every boundary, its_group in groups {
      if boundary < until and its_group == group { found is some(last) and boundary <= last }
    }
}

// `found` is the group's first boundary from `from` on, or none if it has none there.
pub spec fn is_first_in_group(found: Size?, groups: [Size], group: Int, from: Int) -> Bool {
  (if found is some(first) { from <= first < groups.size and groups[first] == group })
    and every boundary, its_group in groups {
      if boundary >= from and its_group == group { found is some(first) and first <= boundary }
    }
}
