// Which types of item the calls accept. A generic function is checked against its signature, so the
// ones here stop compiling if a call ever asks more of an item than they do.

import stretches { Cancellation, Matches, Stretch }

// `find` asks nothing of an item.
fn find_any<T>(items: [T], amount_of: fn(T) -> Int) -> Matches {
  stretches.find(items, [0], item => [amount_of(item)])
}

// Nor does `find_within`.
fn find_any_pair<T>(items: [T], amount_of: fn(T) -> Int) -> Matches {
  stretches.find_within(items, [0], item => [amount_of(item)], most_size: 2)
}

// The calls that return items only have to copy them. The first two of `items` have to cancel.
fn expect_only_the_last_stays<T: Copy>(items: [T], amount_of: fn(T) -> Int) {
  pair = [Stretch { start: 0, end: 2 }]
  expect find_any(items, amount_of).most_disjoint() == pair
  expect find_any_pair(items, amount_of).most_disjoint() == pair
  expect stretches.cut_out(items, pair).map(amount_of) == [7]

  outcome: Cancellation<T> = stretches.cancel(items, item => [amount_of(item)])
  expect outcome.removed == pair and outcome.remaining.map(amount_of) == [7]
  expect stretches.cancel_within(items, item => [amount_of(item)], most_size: 2).removed == pair
}

const amounts: List<Int> = [5, -5, 7]

data Entry { memo: Str, cents: Int }

test "items may borrow" {
  expect_only_the_last_stays(amounts.map(cents => Entry { memo: "fee", cents }), one => one.cents)
  expect_only_the_last_stays(amounts.chunks(1).list(), chunk => chunk[0])
}

data Reading { weight: F64, change: Int }

test "items needn't be equal to themselves" {
  readings = amounts.map(change => Reading { weight: 0.0 / 0.0, change })
  expect_only_the_last_stays(readings, one => one.change)
}

unique type Voucher { cents: Int }

test "items that can't be copied can still be searched" {
  expect find_any(amounts.map(cents => Voucher { cents }), one => one.cents).count() == 1
}
