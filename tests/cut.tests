import sim
import stretches { Stretch }
import tasks
import ./helpers { find_rows, span }
import ./model { Sample }

test "cutting out keeps the other items in order" {
  cut = [span(1, 3), span(3, 4), span(5, 6)]
  expect stretches.cut_out("abcdefg".bytes, cut) == "aeg".bytes
  expect stretches.cut_out("abc".bytes, []) == "abc".bytes
  expect stretches.cut_out("abc".bytes, [span(0, 3)]).is_empty()
}

test "cutting out matches leaves just the items that are in none of them" (sample: Sample) {
  case = sample.to_case()
  chosen = find_rows(case.rows, case.target).most_disjoint()
  positions = List.filled_by(case.rows.size, at => at)
  expect stretches.cut_out(positions, chosen)
    == positions.filter(at => not chosen.any(one => one.start <= at < one.end))
}

test "stretches that overlap, or that leave the list, are the caller's mistake" {
  sim.allow_panics(1)
  cut: List<Stretch> = each([span(0, 2), span(1, 3)], [span(2, 3), span(0, 1)], [span(2, 4)])
  expect tasks.isolated(() => stretches.cut_out("abc".bytes, cut)) fails tasks.StopReport { .. }
}
