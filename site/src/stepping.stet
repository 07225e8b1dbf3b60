// Stepping through a post's claps. They're in time order, and `current` is a position among them.

pub fn earlier(current: Int?, count: Size) -> Int? {
  if count == 0 { return none }
  if current is some(at) { max(at - 1, 0) } else { count - 1 }
}

pub fn later(current: Int?, count: Size) -> Int? {
  if count == 0 { return none }
  if current is some(at) { min(at + 1, count - 1) } else { 0 }
}
