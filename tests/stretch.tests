// A stretch that a caller builds.

import sim
import tasks
import ./helpers { span }

// Inside `span`, the two numbers are only known when the program runs.
test "building an empty stretch panics" {
  sim.allow_panics(1)
  expect tasks.isolated(() => span(2, 2)) fails tasks.StopReport { .. }
}
