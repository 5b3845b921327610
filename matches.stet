// Answers questions about the stretches that reach a target.

import ./counting { matches_before }
import ./index { Index }
import ./listing { Listing }
import ./stretch { Stretch, reaches }

// The stretches of one list that reach one target. It doesn't hold on to the list.
pub type Matches { index: Index }

internal fn Matches.of(take index: Index) -> Matches { Matches { index } }

// The items from `start` up to `end` are a match.
pub spec fn Matches.has(self, start: Int, end: Int) -> Bool {
  reaches(@index.rows, @index.target, start, end)
}

// The number of pairs of a start and an end that are a match.
pub spec fn Matches.exact_count(self) -> Int {
  matches_before(@index.rows, @index.target, @index.rows.size + 1)
}

// The number of matches, including those that overlap. It doesn't have to list them.
pub fn Matches.count(self) -> Int {
  claim result == @exact_count()

  repeats = @index.earlier_equal_counts()
  var count = 0
  for end, link in @index.nearest_start {
    invariant count == matches_before(@index.rows, @index.target, end)

    proof counting.matches_by_link(@index.rows, @index.target, end, end, link)
    if link is some(start) { count += repeats[start] + 1 }
  }

  count
}

// Goes through every match, in order of where they end, and then shortest first. There can be about
// n² / 2 of them, so each is only worked out when it's asked for.
pub fn Matches.iter(self) -> Listing {
  claim every start: Int, end: Int { result.will_yield(start, end) == @has(start, end) }
  claim result.left() == @exact_count()

  Listing.of(@index)
}

// The match with the fewest items. Of several that tie, it's the earliest.
pub fn Matches.shortest(self) -> Stretch? {
  claim if result is some(best) { @has(best.start, best.end) }
  claim every start: Int, end: Int {
    if @has(start, end) {
      result is some(best) and is_shorter_or_earlier(best, start, end)
    }
  }

  var best: Stretch? = none
  for end, link in @index.nearest_start {
    invariant if best is some(known) { @has(known.start, known.end) and known.end < end }
    invariant every start: Int, earlier: Int {
      if earlier < end and @has(start, earlier) {
        best is some(known) and is_shorter_or_earlier(known, start, earlier)
      }
    }

    start = link else continue
    if best is some(known) and known.size() <= end - start { continue }
    best = Stretch { start, end }
  }

  best
}

// The match with the most items. Of several that tie, it's the earliest.
pub fn Matches.longest(self) -> Stretch? {
  claim if result is some(best) { @has(best.start, best.end) }
  claim every start: Int, end: Int {
    if @has(start, end) {
      result is some(best) and is_longer_or_earlier(best, start, end)
    }
  }

  firsts = @index.first_equal_boundaries()
  var best: Stretch? = none
  for end, link in @index.nearest_start {
    invariant if best is some(known) { @has(known.start, known.end) and known.end < end }
    invariant every start: Int, earlier: Int {
      if earlier < end and @has(start, earlier) {
        best is some(known) and is_longer_or_earlier(known, start, earlier)
      }
    }

    nearest = link else continue
    proof stretch.starts_differ_by_nothing(@index.rows, @index.target, nearest, end)
    start = firsts[nearest]
    if best is some(known) and known.size() >= end - start { continue }
    best = Stretch { start, end }
  }

  best
}

// `best` is shorter than the stretch from `start` to `end`, or else as long and no later.
spec fn is_shorter_or_earlier(best: Stretch, start: Int, end: Int) -> Bool {
  best.end - best.start < end - start or (best.end - best.start == end - start and best.end <= end)
}

spec fn is_longer_or_earlier(best: Stretch, start: Int, end: Int) -> Bool {
  best.end - best.start > end - start or (best.end - best.start == end - start and best.end <= end)
}
