import sim
import stretches { Stretch }
import tasks
import ./model { Sample }

test "cutting out keeps the other items in order" {
  cut = [Stretch { start: 1, end: 3 }, Stretch { start: 3, end: 4 }, Stretch { start: 5, end: 6 }]
  expect stretches.cut_out("abcdefg".bytes, cut) == "aeg".bytes
  expect stretches.cut_out("abc".bytes, []) == "abc".bytes
  expect stretches.cut_out("abc".bytes, [Stretch { start: 0, end: 3 }]).is_empty()
}

test "cutting out matches leaves just the items that are in none of them" (sample: Sample) {
  case = sample.to_case()
  chosen = stretches.find(case.rows, case.target, row => row).most_disjoint()
  positions = List.filled_by(case.rows.size, at => at)
  expect stretches.cut_out(positions, chosen)
    == positions.filter(at => not chosen.any(one => one.start <= at < one.end))
}

test "stretches that overlap, or that leave the list, are the caller's mistake" {
  sim.allow_panics(1)
  cut: List<Stretch> = each(
    [Stretch { start: 0, end: 2 }, Stretch { start: 1, end: 3 }],
    [Stretch { start: 2, end: 3 }, Stretch { start: 0, end: 1 }],
    [Stretch { start: 2, end: 4 }],
  )
  expect tasks.isolated(() => stretches.cut_out("abc".bytes, cut)) fails tasks.StopReport { .. }
}
