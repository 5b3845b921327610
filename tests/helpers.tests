// The package's calls with `amounts_of` filled in, for items that are amounts or rows of amounts.
// As in the package, only those named `_within` take limits.

import stretches { Cancellation, Matches }

pub fn find(amounts: [Int], target: Int) -> Matches {
  stretches.find(amounts, [target], amount => [amount])
}

pub fn find_rows(rows: [List<Int>], target: [Int]) -> Matches {
  stretches.find(rows, target, row => row)
}

// This passes none for a limit that's left out, so a test of the package's own defaults has to call
// `stretches.find_within` itself.
pub fn find_within(
  amounts: [Int],
  target: Int,
  least_size: Int? = none,
  most_size: Int? = none,
) -> Matches {
  stretches.find_within(
    amounts,
    [target],
    amount => [amount],
    least_size: least_size,
    most_size: most_size,
  )
}

pub fn find_rows_within(
  rows: [List<Int>],
  target: [Int],
  least_size: Int?,
  most_size: Int?,
) -> Matches {
  stretches.find_within(rows, target, row => row, least_size: least_size, most_size: most_size)
}

pub fn cancel(amounts: [Int]) -> Cancellation<Int> { stretches.cancel(amounts, amount => [amount]) }

pub fn cancel_rows(rows: [List<Int>]) -> Cancellation<List<Int>> {
  stretches.cancel(rows, row => row)
}

pub fn cancel_within(amounts: [Int], most_size: Int) -> Cancellation<Int> {
  stretches.cancel_within(amounts, amount => [amount], most_size: most_size)
}

pub fn cancel_rows_within(rows: [List<Int>], most_size: Int) -> Cancellation<List<Int>> {
  stretches.cancel_within(rows, row => row, most_size: most_size)
}

// Failures of a caller's own `amounts_of`.
pub data NotANumber {}
pub data Unreadable { item: Int }

const largest = Int.max_value()

// Amounts whose running totals need more than 64 bits.
pub const extremes: List<Int> = [largest, largest, -largest, -largest, -largest - 1, largest, 1]
