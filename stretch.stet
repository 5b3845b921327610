// What a stretch is, and the terms in which the package's claims are stated.
//
// A *row* is one item's amounts, with one amount for each quantity. A *boundary* is a position
// between items: boundary 0 is before the first item, and boundary n is after the nth. A *limit* is
// always on a stretch's size. A position that a function stops short of is called `until`.

import ./limits { Limits }

// The consecutive items `items[start..end]`. A stretch is never empty.
pub data Stretch { start: Size, end: Size } where start < end

// The number of items in the stretch.
pub fn Stretch.size(self) -> Size { @end - @start }

// Each stretch ends before the next one starts, or just where it does.
pub spec fn are_in_order(stretches: [Stretch]) -> Bool {
  every at in 1..stretches.size { stretches[at - 1].end <= stretches[at].start }
}

// The items before `until` that are in the gaps between the stretches, or at either end.
pub spec fn outside<T: Exact>(items: [T], stretches: [Stretch], until: Int) -> [T] {
  if not 0 <= until <= items.size { return [] }
  last = stretches.last() else return items[..until]
  if last.end > until { return [] }
  outside(items, stretches[..stretches.size - 1], last.start) + items[last.end..until]
}

// The exact sum of one quantity. Rows that lack it are refused before they get here.
pub spec fn total(rows: [List<Int>], quantity: Int) -> Int {
  rows.sum(row => row.get(quantity) else 0)
}

// `rows[start..end]` isn't empty, and adds up to the target in every quantity.
pub spec fn reaches(rows: [List<Int>], target: [Int], start: Int, end: Int) -> Bool {
  0 <= start < end <= rows.size
    and every quantity in 0..target.size { total(rows[start..end], quantity) == target[quantity] }
}

// `rows[start..end]` reaches the target, and its size is within the limits.
pub spec fn is_match(
  rows: [List<Int>],
  target: [Int],
  limits: Limits,
  start: Int,
  end: Int,
) -> Bool {
  reaches(rows, target, start, end) and limits.least <= end - start <= limits.most
}

// `rows[start..end]` is the longest match that ends at `end`.
pub spec fn is_farthest(
  rows: [List<Int>],
  target: [Int],
  limits: Limits,
  start: Int,
  end: Int,
) -> Bool {
  is_match(rows, target, limits, start, end)
    and every earlier in 0..start { not is_match(rows, target, limits, earlier, end) }
}

// `rows[start..end]` isn't empty, and adds up to zero in every quantity.
pub spec fn cancels(rows: [List<Int>], quantities: Int, start: Int, end: Int) -> Bool {
  0 <= start < end <= rows.size
    and every quantity in 0..quantities { total(rows[start..end], quantity) == 0 }
}

// There's a row at this position, and its amount is zero in every quantity.
pub spec fn is_blank_row(rows: [List<Int>], at: Int) -> Bool {
  0 <= at < rows.size and every amount in rows[at] { amount == 0 }
}

// Two starts reach the target at the same end exactly when the rows between them cancel.
pub proof fn starts_differ_by_nothing(rows: [List<Int>], target: [Int], start: Int, end: Int) {
  require reaches(rows, target, start, end)

  claim every earlier in 0..start {
    reaches(rows, target, earlier, end) == cancels(rows, target.size, earlier, start)
  }
}

// A cut goes by position alone, so it leaves the same ones of a list's items and of their rows.
pub proof fn cuts_by_position<T: Exact>(items: [T], stretches: [Stretch], until: Int) {
  decreases stretches.size

  spec left = outside(items, stretches, until)
  spec positions = outside(range_list(0, items.size), stretches, until)
  claim left.size == positions.size
  claim every at, position in positions {
    0 <= position < items.size and identical(left[at], items[position])
  }

  if stretches.last() is some(last) {
    cuts_by_position(items, stretches[..stretches.size - 1], last.start)
  }
}
