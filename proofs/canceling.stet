// Why the stretches that `self_canceling` chooses are the best ones.

part of canceling

// Where the stretch that's removed at `end` starts, or none if the row before `end` stays.
spec fn cut_at(index: Index, most: Int, fewest: [Size], end: Int) -> Size? {
  if not (0 < end < fewest.size and end < index.previous_equal.size) { return none }
  start = try index.previous_equal[end]
  if start < end and end - start <= most and fewest[start] <= fewest[end - 1] {
    start
  } else {
    none
  }
}

spec fn follows_links(index: Index, most: Int, fewest: [Size]) -> Bool {
  fewest.size > 0 and fewest[0] == 0 and every end in 1..fewest.size {
    fewest[end]
      == if cut_at(index, most, fewest, end) is some(start) {
        fewest[start]
      } else {
        fewest[end - 1] + 1
      }
  }
}

// The stretches that would be removed if the list stopped at `end`.
spec fn cuts(index: Index, most: Int, fewest: [Size], end: Size) -> [Stretch] {
  decreases end

  if end == 0 { return [] }
  start = cut_at(index, most, fewest, end) else return cuts(index, most, fewest, end - 1)
  cuts(index, most, fewest, start) + [Stretch { start, end }]
}

// The rows that would then be left.
spec fn left_at(index: Index, most: Int, fewest: [Size], end: Int) -> [List<Int>] {
  decreases end

  if not 0 < end <= index.rows.size { return [] }
  start = cut_at(index, most, fewest, end)
    else return left_at(index, most, fewest, end - 1) + [index.rows[end - 1]]
  left_at(index, most, fewest, start)
}

spec fn is_complete(index: Index, most: Int, fewest: [Size]) -> Bool {
  fewest.size == index.rows.size + 1 and follows_links(index, most, fewest)
}

proof fn cuts_cancel(index: Index, most: Int, fewest: [Size], end: Size) {
  require is_complete(index, most, fewest), end < fewest.size
  decreases end

  claim all_cancel(index.rows, index.target.size, most, cuts(index, most, fewest, end))
  claim every one in cuts(index, most, fewest, end) { one.end <= end }
  claim outside(index.rows, cuts(index, most, fewest, end), end)
    == left_at(index, most, fewest, end)

  if end > 0 {
    cuts_cancel(index, most, fewest, cut_at(index, most, fewest, end) else (end - 1))
  }
}

proof fn left_keeps_totals(index: Index, most: Int, fewest: [Size], end: Int) {
  require is_complete(index, most, fewest), 0 <= end < fewest.size
  decreases end

  claim left_at(index, most, fewest, end).size == fewest[end]
  claim every quantity in 0..index.target.size {
    total(left_at(index, most, fewest, end), quantity) == total(index.rows[..end], quantity)
  }

  if end > 0 {
    left_keeps_totals(index, most, fewest, cut_at(index, most, fewest, end) else (end - 1))
  }
}

// Removing any stretch that cancels, and not just the shortest, is no better than what's chosen.
proof fn no_cut_is_better(index: Index, most: Int, fewest: [Size], start: Int, end: Int) {
  require is_complete(index, most, fewest), cancels(index.rows, index.target.size, start, end)
  require end - start <= most
  decreases end

  claim fewest[end] <= fewest[start]

  if index.previous_equal[end] is some(previous) and start < previous {
    no_cut_is_better(index, most, fewest, start, previous)
  }
}

proof fn no_choice_is_better(
  index: Index,
  most: Int,
  fewest: [Size],
  other: [Stretch],
  until: Int,
) {
  require is_complete(index, most, fewest), 0 <= until < fewest.size
  require all_cancel(index.rows, index.target.size, most, other)
  require if other.last() is some(last) { last.end <= until }
  decreases other.size

  claim fewest[until] <= outside(index.rows, other, until).size

  if other.last() is some(last) {
    no_choice_is_better(index, most, fewest, other[..other.size - 1], last.start)
    no_cut_is_better(index, most, fewest, last.start, last.end)
  }
}

// The boundary at which just the first `count` of the rows in `left_at(end)` had been left.
spec fn boundary_of(index: Index, most: Int, fewest: [Size], end: Int, count: Int) -> Int {
  decreases end

  if not 0 < end < fewest.size or fewest[end] <= count { return end }
  boundary_of(index, most, fewest, cut_at(index, most, fewest, end) else (end - 1), count)
}

proof fn left_grows(index: Index, most: Int, fewest: [Size], end: Int, count: Int) {
  require is_complete(index, most, fewest), 0 <= end < fewest.size, 0 <= count <= fewest[end]
  decreases end

  spec boundary = boundary_of(index, most, fewest, end, count)
  claim 0 <= boundary <= end and fewest[boundary] == count
  claim left_at(index, most, fewest, boundary).is_prefix_of(left_at(index, most, fewest, end))

  if fewest[end] > count {
    left_grows(index, most, fewest, cut_at(index, most, fewest, end) else (end - 1), count)
  }
}

// If some of what's left canceled, so would the rows that span it, and removing those is better.
proof fn nothing_left_cancels(index: Index, most: Int, fewest: [Size], start: Int, end: Int) {
  require is_complete(index, most, fewest), most >= index.rows.size

  spec left = left_at(index, most, fewest, index.rows.size)
  claim not cancels(left, index.target.size, start, end)

  left_keeps_totals(index, most, fewest, index.rows.size)
  if cancels(left, index.target.size, start, end) {
    spec last = boundary_of(index, most, fewest, index.rows.size, end)
    left_grows(index, most, fewest, index.rows.size, end)
    spec first = boundary_of(index, most, fewest, last, start)
    left_grows(index, most, fewest, last, start)
    left_keeps_totals(index, most, fewest, first)
    left_keeps_totals(index, most, fewest, last)

    // The two boundaries are where the stretch of what's left ends and starts.
    prove left_at(index, most, fewest, last) == left[..end]
    prove left_at(index, most, fewest, first) == left[..start]

    // The rows that were removed between the two add nothing to the totals.
    prove cancels(index.rows, index.target.size, first, last)
    no_cut_is_better(index, most, fewest, first, last)
  }
}

// If no cut touches `start..end`, each of its rows adds one to those that are left.
proof fn kept_rows_add_up(
  index: Index,
  most: Int,
  fewest: [Size],
  until: Size,
  start: Int,
  end: Int,
) {
  require is_complete(index, most, fewest), 0 <= start <= end <= until < fewest.size
  decreases until

  claim overlaps(cuts(index, most, fewest, until), start, end)
    or fewest[end] == fewest[start] + end - start

  if start < end {
    spec before = cut_at(index, most, fewest, until) else (until - 1)
    if start <= before {
      kept_rows_add_up(index, most, fewest, before, start, min(end, before))
    }
  }
}

proof fn cuts_are_best(index: Index, most: Int, fewest: [Size]) {
  require is_complete(index, most, fewest)

  claim is_best_cancellation(
    index.rows,
    index.target.size,
    most,
    cuts(index, most, fewest, fewest.size - 1),
  )

  spec size = index.rows.size
  cuts_cancel(index, most, fewest, fewest.size - 1)
  left_keeps_totals(index, most, fewest, size)
  prove every start: Int, end: Int {
    if cancels(index.rows, index.target.size, start, end) and end - start <= most {
      overlaps(cuts(index, most, fewest, fewest.size - 1), start, end)
    }
  } by {
    // Removing it would add nothing to the rows that are left, and leaving it whole adds them all.
    no_cut_is_better(index, most, fewest, start, end)
    kept_rows_add_up(index, most, fewest, fewest.size - 1, start, end)
  }

  if most >= size {
    prove every start: Int, end: Int {
      not cancels(left_at(index, most, fewest, size), index.target.size, start, end)
    } by {
      nothing_left_cancels(index, most, fewest, start, end)
    }
  }

  prove every other: List<Stretch> {
    if all_cancel(index.rows, index.target.size, most, other) {
      fewest[size] <= outside(index.rows, other, size).size
    }
  } by {
    no_choice_is_better(index, most, fewest, other, size)
  }
}

// Goes back from `until` through both choices, which agree until `at`. A stretch is only removed if
// that's strictly better than keeping its last row, so the other choice falls behind there.
proof fn keeping_is_worse(
  index: Index,
  most: Int,
  fewest: [Size],
  other: [Stretch],
  until: Size,
  at: Int,
) {
  require is_complete(index, most, fewest), until < fewest.size
  require all_cancel(index.rows, index.target.size, most, other)
  require every one in other { one.end <= until }
  require is_last_to_remove(cuts(index, most, fewest, until), other, at, until)
  decreases until

  claim fewest[until] < outside(index.rows, other, until).size

  cuts_cancel(index, most, fewest, until)
  prove 0 <= at < until
  if cut_at(index, most, fewest, until) is some(start) {
    cuts_cancel(index, most, fewest, start)
    if other.last() is some(last) and last.end == until {
      // The other choice ends with a stretch that's at least as long. Take ours off the end of it.
      spec rest = other[..other.size - 1]
      prove last.start <= start and at < start
      prove every one in rest { one.end <= last.start }
      spec shorter = if last.start < start {
        rest + [Stretch { start: last.start, end: start }]
      } else {
        rest
      }

      prove every row in 0..start { covers(shorter, row) == covers(other, row) }
      prove every row in 0..start {
        covers(cuts(index, most, fewest, start), row)
          == covers(cuts(index, most, fewest, until), row)
      }

      prove outside(index.rows, shorter, start).size == outside(index.rows, other, until).size
      keeping_is_worse(index, most, fewest, shorter, start, at)
    } else {
      no_choice_is_better(index, most, fewest, other, until - 1)
    }
  } else {
    cuts_cancel(index, most, fewest, until - 1)
    prove not covers(cuts(index, most, fewest, until), until - 1)
    prove not covers(other, until - 1)
    prove every one in other { one.end < until }
    keeping_is_worse(index, most, fewest, other, until - 1, at)
  }
}

proof fn cuts_keep_later_rows(index: Index, most: Int, fewest: [Size]) {
  require is_complete(index, most, fewest)

  spec removed = cuts(index, most, fewest, fewest.size - 1)
  claim keeps_later_rows(index.rows, index.target.size, most, removed)

  spec size = index.rows.size
  cuts_cancel(index, most, fewest, fewest.size - 1)
  left_keeps_totals(index, most, fewest, size)
  prove every other: List<Stretch>, at: Int {
    if all_cancel(index.rows, index.target.size, most, other)
        and is_last_to_remove(removed, other, at, size) {
      fewest[size] < outside(index.rows, other, size).size
    }
  } by {
    keeping_is_worse(index, most, fewest, other, fewest.size - 1, at)
  }
}
