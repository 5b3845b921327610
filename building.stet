// Builds an Index one row at a time, so that the rows never have to be stored.

import ./index { Index }
import ./limits { no_limits }
import ./problem { Problem, WrongAmountCount }
import ./stretch { total }

// Running totals are i128s, which no list of Ints can overflow.
pub type Builder {
  pub readonly target: List<Int>,
  totals: List<i128>,
  latest_boundary: Map<List<i128>, Size>,
  nearest_start: List<Size?>,
  previous_equal: List<Size?>,
  pub readonly rows: ProofOnly<List<List<Int>>>,
  history: ProofOnly<List<List<i128>>>,
}
  claim @history.size == @rows.size + 1 and @totals == @history[@rows.size]
  claim @nearest_start.size == @history.size and @previous_equal.size == @history.size
  claim every row in @rows { row.size == @target.size }
  claim is_history(@history, @rows, @target.size)
  claim every sum in @totals {
    @rows.size * Int.min_value() <= sum <= @rows.size * Int.max_value()
  }
  claim has_latest_boundaries(@latest_boundary, @history)
  claim every end, link in @nearest_start { is_nearest_start(link, @history, @target, end) }
  claim every end, link in @previous_equal { is_previous_equal(link, @history, end) }

pub fn Builder.new(target: [Int]) -> Builder fails Problem {
  claim fails == target.is_empty()
  claim if succeeds { result.target == target and result.rows.is_empty() }

  if target.is_empty() { fail :no_quantities }
  totals = List.filled(target.size, i128(0))
  var latest_boundary = Map<List<i128>, Size>()
  latest_boundary[totals] = 0
  Builder {
    target,
    totals,
    latest_boundary,
    nearest_start: [none],
    previous_equal: [none],
    rows: proof_only([]),
    history: proof_only([totals]),
  }
}

pub fn Builder.add(edit self, row: List<Int>) fails Problem {
  claim fails == (row.size != old @target.size)
  claim if fails {
    fails :wrong_amount_count(wrong)
      and wrong.item == (old @rows).size
      and wrong.expected == @target.size
      and wrong.found == row.size
  }

  claim @target == old @target
  claim if succeeds { @rows == old @rows + [row] }

  boundary = @nearest_start.size
  if row.size != @target.size {
    fail :wrong_amount_count(WrongAmountCount {
      item: boundary - 1,
      expected: @target.size,
      found: row.size,
    })
  }

  totals = List.filled_by(row.size, quantity => @totals[quantity] + row[quantity])
  wanted = List.filled_by(row.size, quantity => totals[quantity] - @target[quantity])

  // The lookup comes before this boundary is entered, or an empty stretch would reach zero.
  @nearest_start.push(@latest_boundary.get(wanted))
  @previous_equal.push(@latest_boundary.put(totals, boundary))
  @rows = proof_only(@rows + [row])
  @history = proof_only(@history + [totals])
  @totals = totals
}

// Adds a row for each item, from first to last, and stops at the first failure.
pub fn Builder.add_items<T, E>(edit self, items: [T], amounts_of: fn(T) -> List<Int> fails E)
    fails Problem | E {
  for at, item in items {
    invariant @target == old @target and @rows == old @rows + items[..at].map(amounts_of)

    @add(amounts_of(item))
  }
}

pub fn Builder.finish(take self) -> Index {
  claim result.rows == old @rows and result.target == old @target and result.limits == no_limits

  Index.new(@nearest_start, @previous_equal, @target, @rows)
}

// `history` has the running totals at each boundary.
spec fn is_history(history: [List<i128>], rows: [List<Int>], quantities: Int) -> Bool {
  history.size == rows.size + 1 and every boundary, totals in history {
    totals.size == quantities
      and every quantity in 0..quantities { totals[quantity] == total(rows[..boundary], quantity) }
  }
}

spec fn has_latest_boundaries(latest: Map<List<i128>, Size>, history: [List<i128>]) -> Bool {
  (every totals, boundary in latest { boundary < history.size and history[boundary] == totals })
    and every boundary, totals in history {
      latest.get(totals) is some(found) and boundary <= found
    }
}

spec fn differs_by(before: [i128], after: [i128], target: [Int]) -> Bool {
  before.size == target.size
    and after.size == target.size
    and every quantity in 0..target.size { after[quantity] - before[quantity] == target[quantity] }
}

spec fn is_nearest_start(link: Size?, history: [List<i128>], target: [Int], end: Int) -> Bool {
  0 <= end < history.size
    and (if link is some(start) {
      start < end and differs_by(history[start], history[end], target)
    })
    and every start in 0..end {
      if differs_by(history[start], history[end], target) { link is some(found) and start <= found }
    }
}

spec fn is_previous_equal(link: Size?, history: [List<i128>], end: Int) -> Bool {
  0 <= end < history.size
    and (if link is some(start) { start < end and history[start] == history[end] })
    and every start in 0..end {
      if history[start] == history[end] { link is some(found) and start <= found }
    }
}
