// Finds, counts and cuts out consecutive stretches whose signed amounts reach an exact total, in
// one quantity or several at once.

pub module

import ./index
import ./listing
import ./matches
import ./stretch

pub type Stretch = stretch.Stretch
pub type Matches = matches.Matches
pub type Listing = listing.Listing
pub type Problem = index.Problem
pub type WrongAmountCount = index.WrongAmountCount

// Finds the stretches of `items` whose amounts add up to `target`.
//
// `target` has a number for each quantity, and `amounts_of` gives an item's amounts in the same
// order. It's called once for each item, from first to last.
pub fn find<T, E>(items: [T], target: [Int], amounts_of: fn(T) -> List<Int> fails E) -> Matches
    fails Problem | E {
  claim if succeeds {
    every start: Int, end: Int {
      result.has(start, end) == stretch.reaches(items.map(amounts_of), target, start, end)
    }
  }

  var builder = index.Builder.new(target)
  for at, item in items {
    invariant builder.target == target and builder.rows == items[..at].map(amounts_of)

    builder.add(amounts_of(item))
  }

  Matches.of(builder.finish())
}
