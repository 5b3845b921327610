// Rules about several calls. This file is only here for its proofs, and users can't import it.

import ./matches
import ./stretches { Matches }

// The count equals the number of stretches that listing yields.
pub fn count_agrees_with_listing(found: Matches) -> Bool {
  claim result

  var listed = 0
  for _ in found.iter() {
    invariant listed + _rest.left() == found.exact_count()

    listed += 1
  }

  listed == found.count()
}

// A `for` loop over the listing meets each match once, and meets nothing else.
pub fn lists_each_match_once(found: Matches, start: Size, end: Size) -> Int {
  claim result == if found.has(start, end) { 1 } else { 0 }

  var times = 0
  for one in found.iter() {
    invariant times
      == if found.has(start, end) and not _rest.will_yield(start, end) { 1 } else { 0 }

    if one.start == start and one.end == end { times += 1 }
  }

  times
}

// Any matches can be asked about, and cut out of their list. A function's own `never panics`
// doesn't show that, since it could still turn a long list away by a `require`.
pub fn asks_everything(items: [Int], found: Matches) {
  proved require every start: Int, end: Int {
    if found.has(start, end) { end <= items.size }
  }

  claim never panics except [matches.count_is_too_large]

  _ = found.count()
  _ = found.longest()
  _ = found.shortest()
  for _ in found.iter() {}
  _ = stretches.cut_out(items, found.most_disjoint())
}

// `find` calls `amounts_of` once for each item, from first to last, and only stops early to fail.
// `answers` has whatever those calls return.
//
// That it ends without a panic is claimed here, since on `find` itself that would also be a claim
// about each caller's `amounts_of`.
pub fn find_maps_in_order(items: [Int], target: [Int], answers: [List<Int>]) -> Bool {
  claim result
  claim never panics
  claim terminates

  var seen = List<Int>()
  _ = stretches.find(items, target, item => {
    seen.push(item)
    answers.get(seen.size - 1) else fail NoAnswer {}
  }) catch _ {
    return items.starts_with(seen)
  }

  seen == items
}

// So does `cancel`.
pub fn cancel_maps_in_order(items: [Int], answers: [List<Int>]) -> Bool {
  claim result
  claim never panics
  claim terminates

  var seen = List<Int>()
  _ = stretches.cancel(items, item => {
    seen.push(item)
    answers.get(seen.size - 1) else fail NoAnswer {}
  }) catch _ {
    return items.starts_with(seen)
  }

  seen == items
}

data NoAnswer {}
