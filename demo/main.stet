// A clerk looks for entries that cancel out, and a tester for a stretch with even outcomes.

import stretches { Stretch }

data Entry { memo: Text, cents: Int, crates: Int }

const ledger: List<Entry> = [
  Entry { memo: "opening stock", cents: 9000, crates: 6 },
  Entry { memo: "pears bought", cents: 4500, crates: 3 },
  Entry { memo: "two crates returned", cents: -3000, crates: -2 },
  Entry { memo: "last crate returned", cents: -1500, crates: -1 },
  Entry { memo: "plums bought", cents: 2000, crates: 2 },
  Entry { memo: "plums refunded", cents: -2000, crates: 0 },
  Entry { memo: "late fee", cents: 250, crates: 0 },
  Entry { memo: "fee waived", cents: -250, crates: 0 },
]

fn memos(entries: [Entry]) -> Text { entries.map(entry => entry.memo).join(", ") }

fn describe(stretch: Stretch) -> Text { memos(ledger[stretch.start..stretch.end]) }

fn check_ledger() {
  // One quantity: the money.
  found = stretches.find(ledger, [0], entry => [entry.cents])
  Console.print("Stretches in which the money cancels: {found.count()}")
  for stretch in found.most_disjoint() { Console.print("  Separate: {describe(stretch)}") }

  // Two at once. The plums were refunded, but they never went back.
  outcome = stretches.cancel(ledger, entry => [entry.cents, entry.crates])
  Console.print("With crates too, this is unexplained: {memos(outcome.remaining)}")
}

// There are as many of each outcome just when passes equal failures, and passes equal skips. So
// those two differences are the quantities.
table Outcome | passes_less_failures: Int | passes_less_skips: Int {
  passed      | 1                         | 1
  failed      | -1                        | 0
  skipped     | 0                         | -1
}

fn check_runs() {
  runs: List<Outcome> = [
    :passed,
    :passed,
    :failed,
    :skipped,
    :failed,
    :passed,
    :skipped,
    :skipped,
    :skipped,
  ]
  found = stretches.find(runs, [0, 0], run => [run.passes_less_failures, run.passes_less_skips])
  if found.longest() is some(best) {
    Console.print("Runs {best.start + 1} to {best.end} have equal numbers of each outcome")
  }
}

fn main() {
  check_ledger()
  check_runs()
}
