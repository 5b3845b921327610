// Limits on the number of items in a stretch.
//
// A limit that wasn't given is none in a call, in a refusal and in the claims about those. The code
// takes it from `no_limits`, so that it needs no case for one that's missing.

// Both are inclusive.
pub data Limits { least: Int, most: Int } where 1 <= least <= most

// No list is long enough for these to shut anything out.
pub const no_limits = Limits { least: 1, most: Int.max_value() }

// The limits that were refused, as they were given. One that was left out is none.
pub data BadLimits { least_size: Int?, most_size: Int? }

pub BadLimits is Shown {
  fn text(self) -> Text {
    match (@least_size, @most_size) {
      (some(least), some(most)) => "the least size is {least} and the most is {most}, but the least has to be from 1 to the most"
      (some(least), none) => "the least size is {least}, and has to be at least 1"
      (none, some(most)) => "the most size is {most}, and has to be at least 1"
      (none, none) => "no limits were given"
    }
  }
}

pub fn Limits.new(least_size: Int?, most_size: Int?) -> Limits fails BadLimits {
  least = least_size else no_limits.least
  most = most_size else no_limits.most
  if not 1 <= least <= most { fail BadLimits { least_size, most_size } }
  Limits { least, most }
}

// Neither limit is below 1, and the least isn't above the most.
pub spec fn are_allowed(least_size: Int?, most_size: Int?) -> Bool {
  (if least_size is some(least) { least >= 1 })
    and (if most_size is some(most) { most >= 1 })
    and if least_size is some(least) and most_size is some(most) { least <= most }
}

// A stretch of this size is within each of the limits that was given.
pub spec fn is_within(size: Int, least_size: Int?, most_size: Int?) -> Bool {
  (if least_size is some(least) { size >= least }) and if most_size is some(most) { size <= most }
}
