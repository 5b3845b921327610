import system { FakeLog, FakeStdout }

test "the demo finds the plums that never went back" {
  var stdout = FakeStdout.new()
  code = with Console = edit stdout, Log = FakeLog.new() { main() }
  expect code == 0
  expect stdout.out.utf8_lossy().lines() == [
    "Stretches in which the money cancels: 6",
    "  Separate: pears bought, two crates returned, last crate returned",
    "  Separate: plums bought, plums refunded",
    "  Separate: late fee, fee waived",
    "With crates too, this is unexplained: opening stock, plums bought, plums refunded",
    "Runs 2 to 7 have equal numbers of each outcome",
  ]
}
