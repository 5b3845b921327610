// Runs the calls with limits, and trimming, on a million zeros, in a built program. Every stretch
// meets the target, so a call that stepped over those that a limit shuts out would take many
// minutes. So would trimming, if it went outside its stretch.

import stretches { Matches, Stretch }
import ../tests/helpers { span }
import ./checking { check }

const size = 1_000_000
const cpu = 5s

fn singles() -> List<Stretch> { List.filled_by(size, at => span(at, at + 1)) }

fn find_in_zeros(least_size: Int? = none, most_size: Int? = none) -> Matches {
  stretches.find_within(
    List.filled(size, 0),
    [0],
    amount => [amount],
    least_size: least_size,
    most_size: most_size,
  )
}

fn main() {
  check("both limits", cpu, () => {
    found = find_in_zeros(least_size: 1000, most_size: 500_000)
    found.count() == 374_001_748_501
      and found.longest() == span(0, 500_000)
      and found.shortest() == span(0, 1000)
      and found.most_disjoint().size == 1000
  })

  check("nearly all are too short", cpu, () => {
    find_in_zeros(least_size: size - 1).iter().list()
      == [span(0, size - 1), span(1, size), span(0, size)]
  })

  check(
    "nearly all are too long",
    cpu,
    () => find_in_zeros(most_size: 1).iter().list() == singles(),
  )
  check("canceling", cpu, () => {
    stretches.cancel_within(List.filled(size, 0), amount => [amount], most_size: 500_000).removed
      == singles()
  })

  check("trimming a million from each end", cpu, () => {
    zeros = List.filled(size, 0)
    found = stretches.find(zeros + [5, -5] + zeros, [0], amount => [amount])
    whole = span(0, 2 * size + 2)
    found.longest() == whole and found.trim(whole) == span(size, size + 2)
  })

  check("trimming each match of a listing", cpu, () => {
    found = find_in_zeros(most_size: 3)
    found.iter().all(one => found.trim(one) == span(one.start, one.start + 1))
  })
}
