// Rules about several calls. This file is only here for its proofs, and users can't import it.

import ./stretches { Matches }

// The count equals the number of stretches that listing yields.
pub fn count_agrees_with_listing(found: Matches) -> Bool {
  claim result

  var listed = 0
  for _ in found.iter() {
    invariant listed + _rest.left() == found.exact_count()

    listed += 1
  }

  listed == found.count()
}

// A `for` loop over the listing meets each match once, and meets nothing else.
pub fn lists_each_match_once(found: Matches, start: Size, end: Size) -> Int {
  claim result == if found.has(start, end) { 1 } else { 0 }

  var times = 0
  for one in found.iter() {
    invariant times
      == if found.has(start, end) and not _rest.will_yield(start, end) { 1 } else { 0 }
    invariant if _rest.will_yield(start, end) { found.has(start, end) }

    if one.start == start and one.end == end { times += 1 }
  }

  times
}
