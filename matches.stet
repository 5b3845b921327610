// Answers questions about the stretches that reach a target, and are within any limits.

import ./counting { matches_before }
import ./farthest { FarthestStarts }
import ./grouping
import ./index { Index }
import ./listing { Listing }
import ./stretch { Stretch, are_in_order, is_blank_row, is_match }

// The stretches of one list that reach one target. It doesn't hold on to the list.
pub type Matches { index: Index }

internal fn Matches.of(take index: Index) -> Matches { Matches { index } }

// The items from `start` up to `end` are a match.
pub spec fn Matches.has(self, start: Int, end: Int) -> Bool {
  is_match(@index.rows, @index.target, @index.limits, start, end)
}

// The list has an item at this position, and its amount is zero in every quantity.
pub spec fn Matches.is_blank(self, at: Int) -> Bool { is_blank_row(@index.rows, at) }

// The number of pairs of a start and an end that are a match.
pub spec fn Matches.exact_count(self) -> Int {
  matches_before(@index.rows, @index.target, @index.limits, @index.rows.size + 1)
}

// The number of matches, including those that overlap. It doesn't have to list them. It panics if
// that's too large for an Int, which takes at least 2^32 items.
pub fn Matches.count(self) -> Int {
  claim result == @exact_count()
  claim never panics except [count_is_too_large]
  claim before count_is_too_large() { @index.rows.size >= 1 << 32 }
  claim terminates

  // The matches at an end start at each boundary of one group, from the farthest start to the
  // nearest. So the ranks of those two say how many there are.
  ranks = grouping.ranks_of(@index)
  boundaries = @index.nearest_start.size
  first_late = farthest.first_late_end(@index)
  var count = 0

  // At an early end, the farthest start has rank 0, so it isn't worth the time to find it.
  for end in 0..first_late {
    invariant count == matches_before(@index.rows, @index.target, @index.limits, end)
    invariant 0 <= 2 * count <= end * (end - 1)

    proof counting.matches_by_nearest(@index, end)
    nearest = @index.nearest_start[end] else continue
    proof counting.matches_between(@index, end, nearest, none)
    count = count.checked_add(ranks[nearest] + 1) else count_is_too_large()
  }

  if first_late == boundaries { return count }
  starts = FarthestStarts.of(@index)
  for end in first_late..boundaries {
    invariant count == matches_before(@index.rows, @index.target, @index.limits, end)
    invariant 0 <= 2 * count <= end * (end - 1)

    proof counting.matches_by_nearest(@index, end)
    nearest = @index.nearest_start[end] else continue
    first = starts.at(end, nearest)
    proof counting.matches_between(@index, end, nearest, first)
    count = count.checked_add(ranks[nearest] + 1 - ranks[first]) else count_is_too_large()
  }

  count
}

fn count_is_too_large() -> never { panic("the count doesn't fit in an Int") }

// Goes through every match, in order of where they end, and then shortest first. There can be about
// n² / 2 of them, so each is only worked out when it's asked for.
pub fn Matches.iter(self) -> Listing {
  claim every start: Int, end: Int { result.will_yield(start, end) == @has(start, end) }
  claim result.left() == @exact_count()
  claim never panics
  claim terminates

  Listing.of(@index)
}

// The match with the fewest items. Of several that tie, it's the earliest.
pub fn Matches.shortest(self) -> Stretch? {
  claim if result is some(best) { @has(best.start, best.end) }
  claim every start: Int, end: Int {
    if @has(start, end) {
      result is some(best) and is_shorter_or_earlier(best, start, end)
    }
  }

  claim never panics
  claim terminates

  var best: Stretch? = none
  for end, link in @index.nearest_start {
    invariant if best is some(known) { @has(known.start, known.end) and known.end < end }
    invariant every start: Int, earlier: Int {
      if earlier < end and @has(start, earlier) {
        best is some(known) and is_shorter_or_earlier(known, start, earlier)
      }
    }

    start = link else continue
    if best is some(known) and known.size() <= end - start { continue }
    best = Stretch { start, end }
  }

  best
}

// The match with the most items. Of several that tie, it's the earliest.
pub fn Matches.longest(self) -> Stretch? {
  claim if result is some(best) { @has(best.start, best.end) }
  claim every start: Int, end: Int {
    if @has(start, end) {
      result is some(best) and is_longer_or_earlier(best, start, end)
    }
  }

  claim never panics
  claim terminates

  starts = FarthestStarts.of(@index)
  var best: Stretch? = none
  for end, link in @index.nearest_start {
    invariant if best is some(known) { @has(known.start, known.end) and known.end < end }
    invariant every start: Int, earlier: Int {
      if earlier < end and @has(start, earlier) {
        best is some(known) and is_longer_or_earlier(known, start, earlier)
      }
    }

    nearest = link else continue
    start = starts.at(end, nearest)
    if best is some(known) and known.size() >= end - start { continue }
    best = Stretch { start, end }
  }

  best
}

// As many matches as can be chosen with no item in two of them, from first to last. Each ends as
// early as it can, and is then as short as it can be.
pub fn Matches.most_disjoint(self) -> List<Stretch> {
  claim @are_disjoint_matches(result)
  claim every other: List<Stretch> {
    if @are_disjoint_matches(other) { other.size <= result.size }
  }

  // Each ends as early as it can after the one before, and is then as short as it can be.
  claim @ends_earliest(result, @index.rows.size + 1)
  claim every one in result { @is_shortest_at_its_end(one) }

  claim never panics
  claim terminates

  var chosen = List<Stretch>(), free_from: Size = 0
  for end, link in @index.nearest_start {
    invariant @are_disjoint_matches(chosen) and free_from == end_of_first(chosen, chosen.size)
    invariant every one in chosen { one.end < end and @is_shortest_at_its_end(one) }

    // Taking each match as soon as it fits leaves the most room for those after it.
    invariant @ends_earliest(chosen, end)

    if link is some(start) and start >= free_from {
      chosen.push(Stretch { start, end })
      free_from = end
    }
  }

  prove every other: List<Stretch> {
    if @are_disjoint_matches(other) { other.size <= chosen.size }
  } by {
    stays_ahead(self, chosen, other)
  }

  chosen
}

// The match without the blank items at its two ends, or none if `one` isn't one of these matches.
// An item is blank if its amount is zero in every quantity.
//
// The answer is always a match too, so it keeps enough blanks to have the least size, or one item
// if there's no such limit. Where that leaves a choice, it's the earliest.
pub fn Matches.trim(self, one: Stretch) -> Stretch? {
  claim (result is none) == not @has(one.start, one.end)
  claim if result is some(trimmed) {
    @has(trimmed.start, trimmed.end) and @only_drops_blanks(one, trimmed.start, trimmed.end)
  }

  // A blank only stays at an end if the answer would be too short without it.
  claim if result is some(trimmed) and (@is_blank(trimmed.start) or @is_blank(trimmed.end - 1)) {
    trimmed.size() == @index.limits.least
  }

  // Of all the matches that dropping blanks could leave, it's the shortest and then the earliest.
  claim every start: Int, end: Int {
    if result is some(trimmed) and @has(start, end) and @only_drops_blanks(one, start, end) {
      is_shorter_or_earlier(trimmed, start, end)
    }
  }

  claim never panics
  claim terminates

  if not @index.has_match(one) { return none }

  least = @index.limits.least
  var start = one.start, end = one.end
  while end - start > least and @index.is_blank(end - 1) { end -= 1 }
  while end - start > least and @index.is_blank(start) { start += 1 }
  Stretch { start, end }
}

// The items from `start` up to `end` are inside `one`, and those of it on either side are blank.
pub spec fn Matches.only_drops_blanks(self, one: Stretch, start: Int, end: Int) -> Bool {
  one.start <= start < end <= one.end
    and (every at in one.start..start { @is_blank(at) })
    and every at in end..one.end { @is_blank(at) }
}

// These are all matches, in order, and no item is in two of them.
pub spec fn Matches.are_disjoint_matches(self, stretches: [Stretch]) -> Bool {
  are_in_order(stretches) and every one in stretches { @has(one.start, one.end) }
}

// No match that ends where this one does starts later.
spec fn Matches.is_shortest_at_its_end(self, one: Stretch) -> Bool {
  every start: Int {
    if @has(start, one.end) { start <= one.start }
  }
}

// Where the first `count` stretches end.
spec fn end_of_first(stretches: [Stretch], count: Int) -> Int {
  if 0 < count <= stretches.size { stretches[count - 1].end } else { 0 }
}

// Of the matches that end before `until`, none could follow the first few that were chosen and end
// sooner than the one that does.
spec fn Matches.ends_earliest(self, chosen: [Stretch], until: Int) -> Bool {
  every count in 0..chosen.size + 1 {
    every start: Int, end: Int {
      if end_of_first(chosen, count) <= start and end < until and @has(start, end) {
        count < chosen.size and chosen[count].end <= end
      }
    }
  }
}

// The nth stretch that's chosen never ends after the nth of any other choice, so there is one.
proof fn stays_ahead(found: Matches, chosen: [Stretch], other: [Stretch]) {
  require found.ends_earliest(chosen, found.index.rows.size + 1)
  require found.are_disjoint_matches(other)

  claim other.size <= chosen.size

  prove every count in 0..other.size + 1 {
    count <= chosen.size and end_of_first(chosen, count) <= end_of_first(other, count)
  }
}

// `best` is shorter than the stretch from `start` to `end`, or else as long and no later.
spec fn is_shorter_or_earlier(best: Stretch, start: Int, end: Int) -> Bool {
  best.end - best.start < end - start or (best.end - best.start == end - start and best.end <= end)
}

spec fn is_longer_or_earlier(best: Stretch, start: Int, end: Int) -> Bool {
  best.end - best.start > end - start or (best.end - best.start == end - start and best.end <= end)
}
