// Narrows an Index to the matches that are within limits.
//
// It sweeps the boundaries once, and keeps the last that it met in each group (see grouping.stet).
// So it never steps over the starts that a limit shuts out.

import ./grouping { are_grouped }
import ./index { Index }
import ./limits { Limits, no_limits }

// The same index, for just the matches that are within the limits.
pub fn within(take index: Index, limits: Limits) -> Index {
  proved require index.limits == no_limits
  claim result.rows == old index.rows
    and result.target == old index.target
    and result.limits == limits

  groups = grouping.groups_of(index)
  proof grouping.starts_share_a_group(index, groups)
  nearest_start = nearest_starts(index.nearest_start, groups, limits)
  index.with_limits(limits, nearest_start)
}

// For each end, the nearest start in its link's group that's within the limits, if there is one.
fn nearest_starts(links: [Size?], groups: [Size], limits: Limits) -> List<Size?> {
  proved require are_grouped(links, groups)
  claim result.size == links.size
  claim every end, found in result { is_nearest(found, links[end], groups, limits, end) }

  var latest = List<Size?>.filled(groups.size, none), nearest = List<Size?>()
  for end, link in links {
    invariant every group, found in latest {
      is_last_in_group(found, groups, group, end - limits.least)
    }

    if Size.of(end - limits.least) is some(start) { latest[groups[start]] = start }
    nearest.push(
      if link is some(member)
          and latest[groups[member]] is some(start)
          and end - start <= limits.most {
        start
      } else {
        none
      }
    )
  }

  nearest
}

// `found` is the last start that's in the link's group and within the limits, or none if none is.
spec fn is_nearest(found: Size?, link: Size?, groups: [Size], limits: Limits, end: Int) -> Bool {
  (if found is some(start) { is_allowed_start(start, link, groups, limits, end) })
    and every start in 0..end {
      if is_allowed_start(start, link, groups, limits, end) {
        found is some(last) and start <= last
      }
    }
}

spec fn is_allowed_start(
  start: Int,
  link: Size?,
  groups: [Size],
  limits: Limits,
  end: Int,
) -> Bool {
  link is some(member)
    and member < groups.size
    and 0 <= start < groups.size
    and groups[start] == groups[member]
    and limits.least <= end - start <= limits.most
}

// `found` is the group's last boundary before `until`, or none if it has none there.
spec fn is_last_in_group(found: Size?, groups: [Size], group: Int, until: Int) -> Bool {
  (if found is some(last) {
    last < until and last < groups.size and groups[last] == group
  })
    and every boundary, its_group in groups {
      if boundary < until and its_group == group { found is some(last) and boundary <= last }
    }
}
