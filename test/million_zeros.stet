// Runs the calls with limits, and trimming, on a million zeros, in a built program. Every stretch
// meets the target, so a call that stepped over those that a limit shuts out would take many
// minutes. So would trimming, if it went outside its stretch.

import stretches { Matches, Stretch }
import tasks

const size = 1_000_000

fn span(start: Size, end: Size) -> Stretch { Stretch { start, end } }

fn singles() -> List<Stretch> { List.filled_by(size, at => span(at, at + 1)) }

fn find(least: Int? = none, most: Int? = none) -> Matches {
  stretches.find_within(List.filled(size, 0), [0], amount => [amount], least, most)
}

fn check<E: Copy>(name: Str, holds: fn() -> Bool fails E) {
  Console.print(name)
  if not tasks.isolated(limits: tasks.Limits { cpu: :total(5s) }, () => holds()) {
    panic("wrong answer")
  }
}

fn main() {
  check("both limits", () => {
    found = find(least: 1000, most: 500_000)
    found.count() == 374_001_748_501
      and found.longest() == span(0, 500_000)
      and found.shortest() == span(0, 1000)
      and found.most_disjoint().size == 1000
  })

  check("nearly all are too short", () => {
    find(least: size - 1).iter().list() == [span(0, size - 1), span(1, size), span(0, size)]
  })

  check("nearly all are too long", () => find(most: 1).iter().list() == singles())
  check("canceling", () => {
    stretches.cancel_within(List.filled(size, 0), amount => [amount], 500_000).removed == singles()
  })

  check("trimming a million from each end", () => {
    zeros = List.filled(size, 0)
    found = stretches.find(zeros + [5, -5] + zeros, [0], amount => [amount])
    whole = span(0, 2 * size + 2)
    found.longest() == whole and found.trim(whole) == span(size, size + 2)
  })

  check("trimming each match of a listing", () => {
    found = find(most: 3)
    found.iter().all(one => found.trim(one) == span(one.start, one.start + 1))
  })
}
