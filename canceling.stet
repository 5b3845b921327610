// Chooses the stretches to remove so that as few items as possible are left unexplained.

part proofs/canceling

import ./index { Index }
import ./stretch { Stretch, are_in_order, cancels, outside, total }

// The stretches that cancel and together cover the most rows, from first to last.
pub fn self_canceling(index: Index) -> List<Stretch> {
  claim is_best_cancellation(index.rows, index.target.size, result)

  fewest = fewest_left(index)
  var removed = List<Stretch>(), end: Size = fewest.size - 1
  while end > 0 {
    invariant cuts(index, fewest, fewest.size - 1) == cuts(index, fewest, end) + removed.reversed()
    decreases end

    // Where it makes no difference, the later item stays, so that earlier ones cancel first.
    if index.previous_equal[end] is some(start) and fewest[start] <= fewest[end - 1] {
      removed.push(Stretch { start, end })
      end = start
    } else {
      end -= 1
    }
  }

  removed.reverse()
  proof cuts_are_best(index, fewest)
  removed
}

// For each boundary, the fewest of the rows before it that can be left. Only the shortest stretch
// that cancels has to be tried, since a longer one is just several of those in a row.
fn fewest_left(index: Index) -> List<Size> {
  claim result.size == index.previous_equal.size and follows_links(index, result)

  var fewest: List<Size> = [0]
  for end in 1..index.previous_equal.size {
    invariant fewest.size == end and follows_links(index, fewest)

    if_kept = fewest[end - 1] + 1
    fewest.push(
      if index.previous_equal[end] is some(start) { min(fewest[start], if_kept) } else { if_kept }
    )
  }

  fewest
}

// These stretches are in order, don't overlap, and each add up to zero in every quantity.
pub spec fn all_cancel(rows: [List<Int>], quantities: Int, stretches: [Stretch]) -> Bool {
  are_in_order(stretches)
    and every one in stretches { cancels(rows, quantities, one.start, one.end) }
}

pub spec fn is_best_cancellation(rows: [List<Int>], quantities: Int, removed: [Stretch]) -> Bool {
  left = outside(rows, removed, rows.size)
  all_cancel(rows, quantities, removed)
    // The totals haven't changed.
    and (every quantity in 0..quantities { total(left, quantity) == total(rows, quantity) })
    // Nothing that's left cancels, even across a cut.
    and (every start: Int, end: Int { not cancels(left, quantities, start, end) })
    // No other choice leaves fewer.
    and every other: List<Stretch> {
      if all_cancel(rows, quantities, other) { left.size <= outside(rows, other, rows.size).size }
    }
}
