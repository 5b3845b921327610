// Rules about several calls. This file is only here for its proofs, and users can't import it.

import ./limits { are_allowed }
import ./matches
import ./promises { has_each_quantity, has_just_the_matches }
import ./stretches { BadLimits, Matches, Problem, Stretch }

// The count equals the number of stretches that listing yields.
pub fn count_agrees_with_listing(found: Matches) -> Bool {
  claim result

  var listed = 0
  for _ in found.iter() {
    invariant listed + _rest.left() == found.exact_count()

    listed += 1
  }

  listed == found.count()
}

// A `for` loop over the listing meets each match once, and meets nothing else.
pub fn lists_each_match_once(found: Matches, start: Size, end: Size) -> Int {
  claim result == if found.has(start, end) { 1 } else { 0 }

  var times = 0
  for one in found.iter() {
    invariant times
      == if found.has(start, end) and not _rest.will_yield(start, end) { 1 } else { 0 }

    if one.start == start and one.end == end { times += 1 }
  }

  times
}

// Trimming a stretch that has already been trimmed changes nothing.
pub fn trimming_twice_changes_nothing(found: Matches, one: Stretch) -> Bool {
  claim result

  trimmed = found.trim(one) else return true
  found.trim(trimmed) == trimmed
}

// A limit that's left out of the call shuts out no match, however long the list is, and never gets
// the call refused or shows up in a refusal. `find_within`'s own claims can't say so, since they
// don't see its defaults. So each of these three leaves one or both out, and doesn't pass none.
pub fn leaves_out_most(rows: [List<Int>], target: [Int], least: Int?) -> Matches {
  claim succeeds == (are_allowed(least, none) and has_each_quantity(rows, row => row, target.size))
  claim if succeeds { has_just_the_matches(result, rows, target, least, none) }
  claim if fails BadLimits(bad) { bad.most_size is none }

  stretches.find_within(rows, target, row => row, least_size: least)
}

pub fn leaves_out_least(rows: [List<Int>], target: [Int], most: Int?) -> Matches {
  claim succeeds == (are_allowed(none, most) and has_each_quantity(rows, row => row, target.size))
  claim if succeeds { has_just_the_matches(result, rows, target, none, most) }
  claim if fails BadLimits(bad) { bad.least_size is none }

  stretches.find_within(rows, target, row => row, most_size: most)
}

pub fn leaves_out_both(rows: [List<Int>], target: [Int]) -> Matches {
  claim succeeds == has_each_quantity(rows, row => row, target.size)
  claim if succeeds { has_just_the_matches(result, rows, target, none, none) }

  stretches.find_within(rows, target, row => row)
}

// Any matches can be asked about, and cut out of their list. A function's own `never panics`
// doesn't show that, since it could still turn a long list away by a `require`.
pub fn asks_everything(items: [Int], found: Matches, one: Stretch) {
  proved require every start: Int, end: Int {
    if found.has(start, end) { end <= items.size }
  }

  claim never panics except [matches.count_is_too_large]

  _ = found.count()
  _ = found.longest()
  _ = found.shortest()
  _ = found.trim(one)
  for _ in found.iter() {}
  _ = stretches.cut_out(items, found.most_disjoint())
}

// `find` calls `amounts_of` once for each item, from first to last, and only stops early to fail.
// It makes no call after one that fails or whose answer it refuses, and passes a failure on
// unchanged. `answers` has whatever those calls return, and a call fails if it has none.
//
// That it ends without a panic is claimed here, since on `find` itself that would also be a claim
// about each caller's `amounts_of`.
pub fn find_maps_in_order(items: [Int], target: [Int], answers: [List<Int>?]) -> Bool {
  claim result
  claim never panics
  claim terminates

  var calls = Calls {}
  _ = stretches.find(items, target, item => calls.answer(item, answers)) catch e {
    return items.starts_with(calls.items) and match e {
      NoAnswer(failure) => calls.ended_with(failure)
      Problem(:no_quantities) => calls.items.is_empty()
      Problem(:wrong_amount_count(wrong)) => calls.ended_at(wrong.item)
    }
  }

  calls.items == items and calls.first_failure is none
}

// So does `cancel`.
pub fn cancel_maps_in_order(items: [Int], answers: [List<Int>?]) -> Bool {
  claim result
  claim never panics
  claim terminates

  var calls = Calls {}
  _ = stretches.cancel(items, item => calls.answer(item, answers)) catch e {
    return items.starts_with(calls.items) and match e {
      NoAnswer(failure) => calls.ended_with(failure)
      Problem(:no_quantities) => calls.ended_at(0)
      Problem(:wrong_amount_count(wrong)) => calls.ended_at(wrong.item)
    }
  }

  calls.items == items and calls.first_failure is none
}

// So does `find_within`, which makes no call at all if it refuses the limits.
pub fn find_within_maps_in_order(
  items: [Int],
  target: [Int],
  least: Int?,
  most: Int?,
  answers: [List<Int>?],
) -> Bool {
  claim result
  claim never panics
  claim terminates

  var calls = Calls {}
  _ = stretches.find_within(
    items,
    target,
    item => calls.answer(item, answers),
    least,
    most,
  ) catch e {
    return items.starts_with(calls.items) and match e {
      NoAnswer(failure) => calls.ended_with(failure)
      BadLimits(_) | Problem(:no_quantities) => calls.items.is_empty()
      Problem(:wrong_amount_count(wrong)) => calls.ended_at(wrong.item)
    }
  }

  calls.items == items and calls.first_failure is none
}

// And so does `cancel_within`.
pub fn cancel_within_maps_in_order(items: [Int], most: Int, answers: [List<Int>?]) -> Bool {
  claim result
  claim never panics
  claim terminates

  var calls = Calls {}
  _ = stretches.cancel_within(items, item => calls.answer(item, answers), most) catch e {
    return items.starts_with(calls.items) and match e {
      NoAnswer(failure) => calls.ended_with(failure)
      BadLimits(_) => calls.items.is_empty()
      Problem(:no_quantities) => calls.ended_at(0)
      Problem(:wrong_amount_count(wrong)) => calls.ended_at(wrong.item)
    }
  }

  calls.items == items and calls.first_failure is none
}

data NoAnswer { call: Size }

// A record of the calls to an `amounts_of`.
type Calls { items: List<Int> = [], first_failure: NoAnswer? = none }

fn Calls.answer(edit self, item: Int, answers: [List<Int>?]) -> List<Int> {
  call = @items.size
  @items.push(item)
  if call < answers.size and answers[call] is some(row) { return row }
  if @first_failure is none { @first_failure = NoAnswer { call } }
  fail NoAnswer { call }
}

// The last call was the first to fail, and this is its failure.
fn Calls.ended_with(self, failure: NoAnswer) -> Bool {
  @first_failure == failure and failure.call == @items.size - 1
}

// No call failed, and the last was for the item at this position.
fn Calls.ended_at(self, item: Size) -> Bool { @first_failure is none and item == @items.size - 1 }
