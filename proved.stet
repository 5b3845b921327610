// Rules about several calls. This file is only here for its proofs, and users can't import it.

import ./stretches { Matches }

// The count equals the number of stretches that listing yields.
pub fn count_agrees_with_listing(found: Matches) -> Bool {
  claim result

  var listing = found.iter(), listed = 0
  while listing.next() is not none {
    invariant listed + listing.left() == found.exact_count()

    listed += 1
  }

  listed == found.count()
}
