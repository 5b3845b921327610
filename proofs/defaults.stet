// A limit that's left out of `find_within` shuts out no match, however long the list is, and never
// gets the call refused or shows up in a refusal.
//
// `find_within`'s own claims can't say so, since they don't see its defaults. So each function here
// leaves one limit or both out, and doesn't pass none.

part of proved

pub fn leaves_out_most(rows: [List<Int>], target: [Int], least: Int?) -> Matches {
  claim succeeds == (are_allowed(least, none) and has_each_quantity(rows, row => row, target.size))
  claim if succeeds { has_just_the_matches(result, rows, target, least, none) }
  claim if fails BadLimits(bad) { bad.most_size is none }

  stretches.find_within(rows, target, row => row, least_size: least)
}

pub fn leaves_out_least(rows: [List<Int>], target: [Int], most: Int?) -> Matches {
  claim succeeds == (are_allowed(none, most) and has_each_quantity(rows, row => row, target.size))
  claim if succeeds { has_just_the_matches(result, rows, target, none, most) }
  claim if fails BadLimits(bad) { bad.least_size is none }

  stretches.find_within(rows, target, row => row, most_size: most)
}

pub fn leaves_out_both(rows: [List<Int>], target: [Int]) -> Matches {
  claim succeeds == has_each_quantity(rows, row => row, target.size)
  claim if succeeds { has_just_the_matches(result, rows, target, none, none) }

  stretches.find_within(rows, target, row => row)
}
