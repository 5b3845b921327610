// Runs every call on the README's five million items with three quantities, in a built program.
//
// At this size, work that grows with the square of the list takes many minutes, even if it's only
// copying, which is too cheap for tests/long.tests to notice. So the limit can be generous.

import stretches { Cancellation, Matches, Stretch }
import ../tests/helpers { span }
import ./checking { check }

const size = 5_000_000
const half = size / 2
const cpu = 60s

type Item = Int where -1 <= it <= 1

data Answers {
  count: Int,
  longest: Stretch?,
  longest_trimmed: Stretch?,
  shortest: Stretch?,
  disjoint: Int,
  left_by_cutting: Int,
  removed: Int,
  left_by_canceling: Int,
}

fn amounts_of(item: Item) -> List<Int> { [item, -item, item * (1 << 62)] }

fn answers_without_limits(items: [Item]) -> Answers {
  answers(items, stretches.find(items, [0, 0, 0], amounts_of), stretches.cancel(items, amounts_of))
}

// A limit of the list's own size takes all the work of any other, and changes no answer.
fn answers_with_limits(items: [Item]) -> Answers {
  found = stretches.find_within(items, [0, 0, 0], amounts_of, most_size: size)
  answers(items, found, stretches.cancel_within(items, amounts_of, most_size: size))
}

fn answers(items: [Item], found: Matches, outcome: Cancellation<Item>) -> Answers {
  disjoint = found.most_disjoint()

  // There can be trillions of matches, so no more are listed than there are items.
  var listed = 0
  for _ in found.iter() {
    listed += 1
    if listed == size { break }
  }

  if listed != min(found.count(), size) { panic("only {listed} matches were listed") }
  longest = found.longest()
  Answers {
    count: found.count(),
    longest,
    longest_trimmed: if longest is some(one) { found.trim(one) } else { none },
    shortest: found.shortest(),
    disjoint: disjoint.size,
    left_by_cutting: stretches.cut_out(items, disjoint).size,
    removed: outcome.removed.size,
    left_by_canceling: outcome.remaining.size,
  }
}

fn check_every_call(name: Str, items: [Item], expected: Answers) {
  check(name, cpu, () => answers_without_limits(items).agree_with(expected))
  check("{name}, with limits", cpu, () => answers_with_limits(items).agree_with(expected))
}

fn Answers.agree_with(self, expected: Answers) -> Bool {
  if self != expected { Console.print("expected {expected}, but got {self}") }
  self == expected
}

fn main() {
  check_every_call("every stretch matches", List.filled(size, 0), Answers {
    count: size * (size + 1) / 2,
    longest: span(0, size),
    longest_trimmed: span(0, 1),
    shortest: span(0, 1),
    disjoint: size,
    left_by_cutting: 0,
    removed: size,
    left_by_canceling: 0,
  })

  check_every_call("no running total repeats", List.filled(size, 1), Answers {
    count: 0,
    longest: none,
    longest_trimmed: none,
    shortest: none,
    disjoint: 0,
    left_by_cutting: size,
    removed: 0,
    left_by_canceling: size,
  })

  nested: List<Item> = List.filled_by(size, at => if at < half { 1 } else { -1 })
  check_every_call("each match is nested in the next", nested, Answers {
    count: half,
    longest: span(0, size),
    longest_trimmed: span(0, size),
    shortest: span(half - 1, half + 1),
    disjoint: 1,
    left_by_cutting: size - 2,
    removed: 1,
    left_by_canceling: 0,
  })

  check_every_call("every other item matches", List.filled_by(size, at => at % 2), Answers {
    count: half,
    longest: span(0, 1),
    longest_trimmed: span(0, 1),
    shortest: span(0, 1),
    disjoint: half,
    left_by_cutting: half,
    removed: half,
    left_by_canceling: half,
  })
}
