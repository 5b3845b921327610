// Finds, counts and cuts out consecutive stretches whose signed amounts reach an exact total, in
// one quantity or several at once.

pub module

must only panic explicitly

import ./building { Builder }
import ./canceling
import ./index { Index }
import ./limits { Limits, are_allowed, no_limits }
import ./listing
import ./matches
import ./narrowing
import ./problem
import ./promises {
  has_each_quantity, has_each_quantity_of_first, has_just_the_matches, is_why_cancel_fails,
  is_why_find_fails, leaves_the_rest, removes_the_best,
}
import ./stretch { outside }

pub type Stretch = stretch.Stretch
pub type Matches = matches.Matches
pub type Listing = listing.Listing
pub type Problem = problem.Problem
pub type WrongAmountCount = problem.WrongAmountCount

// This isn't a case of `Problem`, so that a caller who gives no limits never has to handle it.
pub type BadLimits = limits.BadLimits

// Finds the stretches of `items` whose amounts add up to `target`.
//
// `target` has a number for each quantity, and `amounts_of` gives an item's amounts in the same
// order. It's called once for each item, from first to last.
pub fn find<T, E>(items: [T], target: [Int], amounts_of: fn(T) -> List<Int> fails E) -> Matches
    fails Problem | E {
  claim succeeds == has_each_quantity(items, amounts_of, target.size)
  claim if fails :no_quantities { target.is_empty() }
  claim if fails :wrong_amount_count(wrong) { is_why_find_fails(wrong, items, amounts_of, target) }
  claim if succeeds {
    has_just_the_matches(result, items.map(amounts_of), target, none, none)
  }

  Matches.of(index_of(items, target, amounts_of))
}

// Like `find`, but a match also has at least `least_size` items, and at most `most_size`. Either
// may be left out, or be longer than the list.
//
// Always label a limit, as in `most_size: 2`. A lone one with no label is the least size here,
// though it's the most size in `cancel_within`.
//
// It fails with `BadLimits` if one is below 1 or the least is above the most, before it looks at
// any item.
pub fn find_within<T, E>(
  items: [T],
  target: [Int],
  amounts_of: fn(T) -> List<Int> fails E,
  least_size: Int? = none,
  most_size: Int? = none,
) -> Matches fails BadLimits | Problem | E {
  claim succeeds
    == (are_allowed(least_size, most_size) and has_each_quantity(items, amounts_of, target.size))
  claim (fails BadLimits { .. }) == not are_allowed(least_size, most_size)
  claim if fails BadLimits(bad) { bad.least_size == least_size and bad.most_size == most_size }
  claim if fails :no_quantities { target.is_empty() }
  claim if fails :wrong_amount_count(wrong) { is_why_find_fails(wrong, items, amounts_of, target) }
  claim if succeeds {
    has_just_the_matches(result, items.map(amounts_of), target, least_size, most_size)
  }

  allowed = Limits.new(least_size, most_size)
  Matches.of(narrowing.within(index_of(items, target, amounts_of), allowed))
}

fn index_of<T, E>(items: [T], target: [Int], amounts_of: fn(T) -> List<Int> fails E) -> Index
    fails Problem | E {
  var builder = Builder.new(target)
  builder.add_items(items, amounts_of)
  builder.finish()
}

// The items that aren't in any of the stretches, in their order.
//
// The stretches have to be inside the list, in order, and not overlap, as those from
// `most_disjoint` are. It panics if they aren't.
pub fn cut_out<T: Copy>(items: [T], stretches: [Stretch]) -> List<T> {
  require every one in stretches { one.end <= items.size }
  require every at in 1..stretches.size { stretches[at - 1].end <= stretches[at].start }

  claim identical(result, outside(items, stretches, items.size))
  claim never panics
  claim terminates

  items_outside(items, stretches)
}

fn items_outside<T: Copy>(items: [T], stretches: [Stretch]) -> List<T> {
  proved require stretch.are_in_order(stretches)
    and every one in stretches { one.end <= items.size }
  claim identical(result, outside(items, stretches, items.size))

  var kept = List<T>(), gap_start: Size = 0
  for one in stretches {
    kept.extend(items[gap_start..one.start])
    gap_start = one.end
  }

  kept.extend(items[gap_start..])
  kept
}

// `removed` has the stretches that cancel, as positions in the original list, from first to last.
// `remaining` has the other items, in their order.
pub data Cancellation<T> { removed: List<Stretch>, remaining: List<T> }

// Removes stretches that add up to zero in every quantity, so as to leave as few items as possible.
// What remains has the same totals as `items`, and no stretch of it cancels.
//
// The first item decides how many quantities there are. `amounts_of` is called once for each item,
// from first to last.
pub fn cancel<T: Copy, E>(items: [T], amounts_of: fn(T) -> List<Int> fails E) -> Cancellation<T>
    fails Problem | E {
  claim succeeds == has_each_quantity_of_first(items, amounts_of)
  claim if fails Problem(refusal) { is_why_cancel_fails(refusal, items, amounts_of) }
  claim if succeeds { leaves_the_rest(result.removed, result.remaining, items) }
  claim if succeeds {
    removes_the_best(result.removed, result.remaining.map(amounts_of), items.map(amounts_of), none)
  }

  cancel_up_to(items, amounts_of, no_limits.most)
}

// Like `cancel`, but only removes stretches of at most `most_size` items. Those that touch are
// measured separately. Size is measured in `items`, so a stretch of what remains may still cancel.
//
// Always label the limit, as in `most_size: 2`. A lone one with no label is the most size here,
// though it's the least size in `find_within`.
//
// It fails with `BadLimits` if `most_size` is below 1, before it looks at any item.
pub fn cancel_within<T: Copy, E>(
  items: [T],
  amounts_of: fn(T) -> List<Int> fails E,
  most_size: Int,
) -> Cancellation<T> fails BadLimits | Problem | E {
  claim succeeds == (most_size >= 1 and has_each_quantity_of_first(items, amounts_of))
  claim (fails BadLimits { .. }) == (most_size < 1)
  claim if fails BadLimits(bad) { bad.least_size is none and bad.most_size == most_size }
  claim if fails Problem(refusal) { is_why_cancel_fails(refusal, items, amounts_of) }
  claim if succeeds { leaves_the_rest(result.removed, result.remaining, items) }
  claim if succeeds {
    removes_the_best(
      result.removed,
      result.remaining.map(amounts_of),
      items.map(amounts_of),
      most_size,
    )
  }

  cancel_up_to(items, amounts_of, Limits.new(none, most_size).most)
}

fn cancel_up_to<T: Copy, E>(
  items: [T],
  amounts_of: fn(T) -> List<Int> fails E,
  most: Int,
) -> Cancellation<T> fails Problem | E {
  // The first item is mapped apart from the rest, since it decides how many quantities there are.
  first = items.first() else return Cancellation { removed: [], remaining: [] }
  first_row = amounts_of(first)
  var builder = Builder.new(List.filled(first_row.size, 0))
  builder.add(first_row)
  builder.add_items(items[1..], amounts_of)

  spec rows = builder.rows
  removed = canceling.self_canceling(builder.finish(), most)
  proof stretch.cuts_by_position(items, removed, items.size)
  proof stretch.cuts_by_position(rows, removed, items.size)
  Cancellation { remaining: items_outside(items, removed), removed }
}
