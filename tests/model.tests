// A slow model that tries every stretch, and the inputs that the package is compared with it on.
// It's written from the spec, and calls none of the package's code.

import random
import stretches { Stretch }

pub data Case {
  rows: List<List<Int>>,
  target: List<Int>,
  least_size: Int? = none,
  most_size: Int? = none,
}

// Few values, so that stretches often match. The extremes take running totals past 64 bits.
table Amount | value: Int {
  zero       | 0
  one        | 1
  minus_one  | -1
  two        | 2
  minus_two  | -2
  largest    | Int.max_value()
  smallest   | Int.min_value()
}

type Quantities = Int where 1 <= it <= 3

// What a test draws. Only the first few amounts of each row are used.
pub type Sample { quantities: Quantities, rows: List<[Amount; 3]>, target: [Amount; 3] }

pub fn Sample.to_case(self) -> Case {
  Case {
    rows: @rows.map(row => row[..@quantities].map(amount => amount.value)),
    target: @target[..@quantities].map(amount => amount.value),
  }
}

// Any limit that's allowed, and one that's about the size of a crowded case or less.
pub type Limit = Int where it >= 1
pub type NearLimit = Int where 1 <= it <= 42

// Forty rows of small amounts, so that matches often overlap, nest, touch and tie.
pub fn crowded_case(seed: u64) -> Case {
  var rng = random.new(seed)
  quantities = 1 + rng.below(2)
  reach = 1 + rng.below(3)
  rows = List.filled_by(41, _ => List.filled_by(quantities, _ => rng.below(2 * reach + 1) - reach))
  Case { rows: rows[1..], target: rows[0] }
}

// Every list of up to `max_size` of the choices.
fn lists_of(choices: [List<Int>], max_size: Size) -> List<List<List<Int>>> {
  var lists: List<List<List<Int>>> = [[]], at = 0
  while lists[at].size < max_size {
    for choice in choices {
      var longer = copy lists[at]
      longer.push(choice)
      lists.push(longer)
    }

    at += 1
  }

  lists
}

// Every short list of a few small rows, with several targets, in one quantity and in two.
pub fn small_cases() -> List<Case> {
  var cases = List<Case>()
  for rows in lists_of([[-1], [0], [1], [2]], 5) {
    for target in -1..=2 { cases.push(Case { rows, target: [target] }) }
  }

  pairs: List<List<Int>> = [[0, 0], [1, 0], [-1, 1], [0, -1]]
  for rows in lists_of(pairs, 4) {
    for target in pairs { cases.push(Case { rows, target }) }
  }

  cases
}

// The same case with these limits, which trade places if the least is above the most.
pub fn Case.limited(self, least_size: Int?, most_size: Int?) -> Case {
  if least_size is some(least) and most_size is some(most) and least > most {
    return Case { ..self, least_size: most, most_size: least }
  }

  Case { ..self, least_size, most_size }
}

pub fn totals(rows: [List<Int>], quantities: Size) -> List<i128> {
  var sums = List.filled(quantities, i128(0))
  for row in rows {
    for quantity, amount in row { sums[quantity] += amount }
  }

  sums
}

// Every match, by where it ends, and then shortest first.
pub fn Case.matches(self) -> List<Stretch> {
  wanted = @target.map(amount => i128(amount))
  var found = List<Stretch>()
  for end in 0..=@rows.size {
    for start in reverse 0..end {
      if @least_size is some(least) and end - start < least { continue }
      if @most_size is some(most) and end - start > most { continue }
      if totals(@rows[start..end], @target.size) == wanted { found.push(Stretch { start, end }) }
    }
  }

  found
}

// Of the matches that are left by dropping blank rows from the ends of `one`, the shortest and then
// the earliest. It's none unless `one` is a match itself.
pub fn trimmed(rows: [List<Int>], matches: [Stretch], one: Stretch) -> Stretch? {
  if not matches.has(one) { return none }
  ways = matches.filter(inner => {
    one.start <= inner.start
      and inner.end <= one.end
      and are_blank(rows[one.start..inner.start])
      and are_blank(rows[inner.end..one.end])
  })

  ways.min_by(way => (way.end - way.start, way.start))
}

fn are_blank(rows: [List<Int>]) -> Bool { rows.all(row => row.all(amount => amount == 0)) }

// The most of these stretches that can be chosen without overlapping, in a list of `size` items.
pub fn most_disjoint_count(stretches: [Stretch], size: Size) -> Int {
  var most_from = List.filled(size + 1, 0)
  for at in reverse 0..size {
    for one in stretches {
      if one.start >= at { most_from[at] = max(most_from[at], 1 + most_from[one.end]) }
    }
  }

  most_from[0]
}

// The fewest rows that can be left by removing stretches of up to `most` rows that add up to zero.
pub fn fewest_left(rows: [List<Int>], quantities: Size, most: Int) -> Int {
  zero = List.filled(quantities, i128(0))
  var left_from = List.filled(rows.size + 1, 0)
  for start in reverse 0..rows.size {
    left_from[start] = left_from[start + 1] + 1
    for end in start + 1..=rows.size {
      if end - start <= most and totals(rows[start..end], quantities) == zero {
        left_from[start] = min(left_from[start], left_from[end])
      }
    }
  }

  left_from[0]
}

// Of the largest sets of these stretches that don't overlap, the one in which each in turn ends as
// early as it can, and is then as short as it can be.
pub fn most_disjoint(stretches: [Stretch], size: Size) -> List<Stretch> {
  var best_from = List.filled(size + 1, List<Stretch>())
  for at in reverse 0..size {
    ways = stretches.filter(one => one.start >= at).map(one => [one] + best_from[one.end])
    best_from[at] =
      ways.min_by(way => (-way.size, way.map(one => (one.end, one.end - one.start)))) else []
  }

  best_from[0]
}

// The positions that stay. Of the ways that leave the fewest, it's the one that keeps later items.
pub fn positions_left(rows: [List<Int>], quantities: Size, most: Int) -> List<Int> {
  zero = List.filled(quantities, i128(0))
  var best_before: List<List<Int>> = [[]]
  for end in 1..=rows.size {
    var ways: List<List<Int>> = [best_before[end - 1] + [end - 1]]
    for start in 0..end {
      if end - start <= most and totals(rows[start..end], quantities) == zero {
        ways.push(best_before[start])
      }
    }

    best_before.push(ways.max_by(way => (-way.size, way.reversed())) else [])
  }

  best_before[rows.size]
}

// How the rows that don't stay are reported. A stretch ends as soon as it cancels, so those that
// touch are separate, and the next one starts after it, so none is nested.
pub fn removals(rows: [List<Int>], quantities: Size, left: [Int]) -> List<Stretch> {
  zero = List.filled(quantities, i128(0))
  var removed = List<Stretch>(), start: Size = 0
  for end in 1..=rows.size {
    if left.has(end - 1) {
      start = end
    } else if totals(rows[start..end], quantities) == zero {
      removed.push(Stretch { start, end })
      start = end
    }
  }

  removed
}
