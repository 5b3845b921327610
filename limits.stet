// Limits on the number of items in a stretch.

// Both are inclusive.
pub data Limits { least: Int, most: Int } where 1 <= least <= most

// The limits that were refused, as they were given. One that was left out is none.
pub data BadLimits { least_size: Int?, most_size: Int? }

pub BadLimits is Shown {
  fn text(self) -> Text {
    match (@least_size, @most_size) {
      (some(least), some(most)) => "the least size is {least} and the most is {most}, but the least has to be from 1 to the most"
      (some(least), none) => "the least size is {least}, and has to be at least 1"
      (none, some(most)) => "the most size is {most}, and has to be at least 1"
      (none, none) => "no limits were given"
    }
  }
}

pub fn Limits.new(least_size: Int?, most_size: Int?) -> Limits fails BadLimits {
  least = least_size else 1
  most = most_size else Int.max_value()
  if not 1 <= least <= most { fail BadLimits { least_size, most_size } }
  Limits { least, most }
}
