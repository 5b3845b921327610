// The rules that can't be claimed on the calls themselves, so each is on a function that makes the
// calls. This file has those about several calls, and each of its parts has those on one topic.
// It's only here for its proofs, and users can't import it.

part proofs/defaults, proofs/mapping

import ./limits { are_allowed }
import ./matches
import ./promises { has_each_quantity, has_just_the_matches }
import ./stretches { BadLimits, Matches, Problem, Stretch }

// The count equals the number of stretches that listing yields.
pub fn count_agrees_with_listing(found: Matches) -> Bool {
  claim result

  var listed = 0
  for _ in found.iter() {
    invariant listed + _rest.left() == found.exact_count()

    listed += 1
  }

  listed == found.count()
}

// A `for` loop over the listing meets each match once, and meets nothing else.
pub fn lists_each_match_once(found: Matches, start: Size, end: Size) -> Int {
  claim result == if found.has(start, end) { 1 } else { 0 }

  var times = 0
  for one in found.iter() {
    invariant times
      == if found.has(start, end) and not _rest.will_yield(start, end) { 1 } else { 0 }

    if one.start == start and one.end == end { times += 1 }
  }

  times
}

// Trimming a stretch that has already been trimmed changes nothing.
pub fn trimming_twice_changes_nothing(found: Matches, one: Stretch) -> Bool {
  claim result

  trimmed = found.trim(one) else return true
  found.trim(trimmed) == trimmed
}

// Any matches can be asked about, and cut out of their list. A function's own `never panics`
// doesn't show that, since it could still turn a long list away by a `require`.
pub fn asks_everything(items: [Int], found: Matches, one: Stretch) {
  proved require every start: Int, end: Int {
    if found.has(start, end) { end <= items.size }
  }

  claim never panics except [matches.count_is_too_large]

  _ = found.count()
  _ = found.longest()
  _ = found.shortest()
  _ = found.trim(one)
  for _ in found.iter() {}
  _ = stretches.cut_out(items, found.most_disjoint())
}
