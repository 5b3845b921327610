// Finds where the matches that end at each boundary start, if they can't be too short or too long.
//
// Boundaries that have the same running totals form a *group*, which is named by the first of them.
// All the starts that reach the target at one end are in one group, so a link to any of them says
// which. Each function here sweeps the boundaries once, and keeps the last that it met in each
// group. So neither ever steps over the starts that a limit shuts out.

import ./limits { Limits }

// For each end, the nearest start in its link's group that's within the limits, if there is one.
pub fn nearest_starts(links: [Size?], groups: [Size], limits: Limits) -> List<Size?> {
  proved require are_grouped(links, groups)

  var latest = List<Size?>.filled(groups.size, none), nearest = List<Size?>()
  for end, link in links {
    if Size.of(end - limits.least) is some(start) { latest[groups[start]] = start }
    nearest.push(
      if link is some(member)
          and latest[groups[member]] is some(start)
          and end - start <= limits.most {
        start
      } else {
        none
      }
    )
  }

  nearest
}

// Item i is for the end at `i + most`. If that has a link, it's the first start from i on that's in
// the link's group. Earlier ends are left out, since no start is too far from them.
pub fn farthest_starts(links: [Size?], groups: [Size], most: Int) -> List<Size?> {
  proved require are_grouped(links, groups) and 0 <= most <= links.size

  var earliest = List<Size?>.filled(groups.size, none)
  var farthest = List<Size?>.filled(links.size - most, none)
  for start in reverse 0..groups.size {
    earliest[groups[start]] = start
    if start < farthest.size and links[start + most] is some(member) {
      farthest[start] = earliest[groups[member]]
    }
  }

  farthest
}

// Each link is to a boundary, and each boundary has a group.
pub spec fn are_grouped(links: [Size?], groups: [Size]) -> Bool {
  links.size == groups.size
    and (every group in groups { group < groups.size })
    and every link in links {
      if link is some(member) { member < groups.size }
    }
}
