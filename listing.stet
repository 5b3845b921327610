// Lists the matches one at a time, by following an Index's links.

import ./counting { matches_at, matches_before, matches_by_link }
import ./index { Index }
import ./stretch { Stretch, is_match, starts_differ_by_nothing }

// An iterator over matches. `start` is that of the next match at `end`, if any is left there.
pub type Listing { index: read Index, end: Size, start: Size? }
  claim @end <= @index.rows.size
  claim if @start is some(start) {
    is_match(@index.rows, @index.target, @index.limits, start, @end)
  }

internal fn Listing.of(index: read Index) -> Listing {
  claim every start: Int, end: Int {
    result.will_yield(start, end) == is_match(index.rows, index.target, index.limits, start, end)
  }

  claim result.left() == matches_before(index.rows, index.target, index.limits, index.rows.size + 1)

  Listing { index, end: 0, start: none }
}

// The stretch from `start` to `end` is a match that hasn't been yielded yet.
pub spec fn Listing.will_yield(self, start: Int, end: Int) -> Bool {
  is_match(@index.rows, @index.target, @index.limits, start, end)
    and (end > @end or (end == @end and @start is some(next) and start <= next))
}

// The number of matches that haven't been yielded yet.
pub spec fn Listing.left(self) -> Int {
  here = if @start is some(next) {
    matches_at(@index.rows, @index.target, @index.limits, @end, next + 1)
  } else {
    0
  }

  here
    + matches_before(@index.rows, @index.target, @index.limits, @index.rows.size + 1)
    - matches_before(@index.rows, @index.target, @index.limits, @end + 1)
}

// `for`, `list()` and a caller's own calls all go through this `next`, so the claims belong here.
pub Listing is Iterator {
  fn next(edit self) -> Stretch? {
    // It only yields matches, yields none of them twice, and leaves none out.
    claim if result is some(found) { (old self).will_yield(found.start, found.end) }
    claim every start: Int, end: Int {
      (old self).will_yield(start, end)
        == (@will_yield(start, end)
          or (result is some(found) and found.start == start and found.end == end))
    }

    claim if result is some(found) { not @will_yield(found.start, found.end) }
    claim if result is none {
      every start: Int, end: Int { not (old self).will_yield(start, end) }
    }

    claim if result is none { (old self).left() == 0 } else { @left() == (old self).left() - 1 }

    // Those that are still to come end later, or else end here too and are longer.
    claim if result is some(found) {
      every start: Int, end: Int {
        if @will_yield(start, end) {
          end > found.end or (end == found.end and start < found.start)
        }
      }
    }

    claim never panics
    claim terminates

    loop {
      invariant @left() == (old self).left()
      invariant every start: Int, end: Int {
        @will_yield(start, end) == (old self).will_yield(start, end)
      }

      decreases @index.nearest_start.size - @end

      if @start is some(start) {
        proof starts_differ_by_nothing(@index.rows, @index.target, start, @end)
        @start = @index.previous_equal[start]
        if @start is some(next) and @end - next > @index.limits.most { @start = none }
        proof matches_by_link(@index.rows, @index.target, @index.limits, @end, start, @start)
        return Stretch { start, end: @end }
      }

      if @end + 1 == @index.nearest_start.size { return none }
      @end += 1
      @start = @index.nearest_start[@end]
      proof matches_by_link(@index.rows, @index.target, @index.limits, @end, @end, @start)
    }
  }
}
