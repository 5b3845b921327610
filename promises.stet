// What `find` and `cancel` promise, in terms that they share with their `_within` forms. This is
// all proof code. A limit that wasn't given is none here, so a slip in `no_limits` can't change a
// promise.

import ./canceling { is_best_cancellation, keeps_later_rows, none_could_be_split }
import ./limits { is_within }
import ./matches { Matches }
import ./problem { Problem, WrongAmountCount }
import ./stretch { Stretch, is_blank_row, outside, reaches }

// There's at least one quantity, and every item is mapped to an amount for each.
pub spec fn has_each_quantity<T, E>(
  items: [T],
  amounts_of: fn(T) -> List<Int> fails E,
  quantities: Int,
) -> Bool {
  quantities > 0 and every item in items { amounts_of(item) returns row and row.size == quantities }
}

// The same, where the first item decides how many quantities there are.
pub spec fn has_each_quantity_of_first<T, E>(
  items: [T],
  amounts_of: fn(T) -> List<Int> fails E,
) -> Bool {
  items.is_empty()
    or (amounts_of(items[0]) returns first and has_each_quantity(items, amounts_of, first.size))
}

// `wrong` describes the first item that doesn't have an amount for each of the target's quantities.
pub spec fn is_why_find_fails<T, E>(
  wrong: WrongAmountCount,
  items: [T],
  amounts_of: fn(T) -> List<Int> fails E,
  target: [Int],
) -> Bool {
  wrong.expected == target.size > 0 and is_first_wrong(items, amounts_of, wrong)
}

// The first item has no amounts, or else a later one is the first to have a different number.
pub spec fn is_why_cancel_fails<T, E>(
  refusal: Problem,
  items: [T],
  amounts_of: fn(T) -> List<Int> fails E,
) -> Bool {
  match refusal {
    :no_quantities => items.size > 0 and amounts_of(items[0]) returns first and first.is_empty()
    :wrong_amount_count(wrong) => wrong.item > 0 and is_first_wrong(items, amounts_of, wrong)
  }
}

// `found` has every stretch that reaches the target and is within the limits, and no other. It also
// knows just which rows are blank.
pub spec fn has_just_the_matches(
  found: Matches,
  rows: [List<Int>],
  target: [Int],
  least_size: Int?,
  most_size: Int?,
) -> Bool {
  (every start: Int, end: Int {
    found.has(start, end)
      == (reaches(rows, target, start, end) and is_within(end - start, least_size, most_size))
  }) and every at: Int { found.is_blank(at) == is_blank_row(rows, at) }
}

// Just the items outside the removed stretches remain, and nothing is removed from an empty list.
pub spec fn leaves_the_rest<T: Exact>(removed: [Stretch], remaining: [T], items: [T]) -> Bool {
  identical(remaining, outside(items, removed, items.size))
    and if items.is_empty() { removed.is_empty() }
}

// No other stretches within the limit would leave fewer rows, and `left` has those that these
// leave.
pub spec fn removes_the_best(
  removed: [Stretch],
  left: [List<Int>],
  rows: [List<Int>],
  most_size: Int?,
) -> Bool {
  if rows.is_empty() { return true }

  // With no limit, a stretch may be the whole list.
  most = most_size else rows.size
  quantities = rows[0].size
  is_best_cancellation(rows, quantities, most, removed)
    and left == outside(rows, removed, rows.size)
    // Of the choices that leave as few rows, these settle which one it is, and how it's reported.
    and keeps_later_rows(rows, quantities, most, removed)
    and none_could_be_split(rows, quantities, removed)
}

// `wrong` describes the first item that doesn't have the expected number of amounts.
spec fn is_first_wrong<T, E>(
  items: [T],
  amounts_of: fn(T) -> List<Int> fails E,
  wrong: WrongAmountCount,
) -> Bool {
  wrong.item < items.size
    and amounts_of(items[wrong.item]) returns row
    and row.size == wrong.found
    and wrong.found != wrong.expected
    and every item in items[..wrong.item] {
      amounts_of(item) returns good and good.size == wrong.expected
    }
}
