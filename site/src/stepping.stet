// Stepping through a post's claps. They're in time order, and `current` is a position among them.

pub fn earlier(current: Int?, count: Size) -> Int? {
  claim if current is none and count > 0 { result == count - 1 }
  claim if current is some(at) and 0 <= at < count {
    result == (if at == 0 { at } else { at - 1 })
  }

  if count == 0 { return none }
  if current is some(at) { max(at - 1, 0) } else { count - 1 }
}

pub fn later(current: Int?, count: Size) -> Int? {
  claim if current is none and count > 0 { result == 0 }
  claim if current is some(at) and 0 <= at < count {
    result == (if at == count - 1 { at } else { at + 1 })
  }

  if count == 0 { return none }
  if current is some(at) { min(at + 1, count - 1) } else { 0 }
}

spec fn after_laters(presses: Int, count: Size) -> Int? {
  if presses <= 0 { none } else { later(after_laters(presses - 1, count), count) }
}

// No clap is out of reach: pressing Later comes to each in turn.
pub proof fn later_reaches(wanted: Int, count: Size) {
  require 0 <= wanted < count

  claim after_laters(wanted + 1, count) == wanted

  if wanted > 0 { later_reaches(wanted - 1, count) }
}
