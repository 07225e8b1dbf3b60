// A straight piece of a bolt or of a sketch.
import json { Json }
import ./grid { Point }

pub data Stretch { from: Point, to: Point } where from != to
pub Stretch is Ordered
pub Stretch is Json

// Returns none if the two points are the same.
pub fn between(from: Point, to: Point) -> Stretch? {
  if from == to { none } else { Stretch { from, to } }
}

pub fn Stretch.is_in_cloud(self) -> Bool { @from.is_in_cloud() and @to.is_in_cloud() }

pub fn Stretch.reversed(self) -> Stretch { Stretch { from: @to, to: @from } }

pub fn Stretch.across(self) -> Int { @to.x - @from.x }
pub fn Stretch.up(self) -> Int { @to.y - @from.y }

// This and `distance_to` are measured in cells.
pub fn Stretch.length(self) -> F64 { F64(@across()).hypot(F64(@up())) }

pub fn Stretch.distance_to(self, x: F64, y: F64) -> F64 {
  (right, above) = (x - F64(@from.x), y - F64(@from.y))
  (across, up) = (F64(@across()), F64(@up()))
  along = ((right * across + above * up) / (across * across + up * up)).clamp(0.0, 1.0)
  (right - along * across).hypot(above - along * up)
}

// This is positive for a point on the left of the stretch's line, negative for one on the right,
// and zero for one on the line.
pub fn Stretch.side_of(self, point: Point) -> Int {
  @across() * (point.y - @from.y) - @up() * (point.x - @from.x)
}

// Whether a point is on the stretch, which includes its ends. Points are ordered by x and then by
// y, which along any one line is the order that they come in.
pub spec fn Stretch.passes_through(self, point: Point) -> Bool {
  @side_of(point) == 0 and (@from <= point <= @to or @to <= point <= @from)
}

// Whether `later` keeps off this stretch, except that it may start from this one's end or start.
pub fn Stretch.leaves_room_for(self, later: Stretch) -> Bool {
  if later.from == @from or later.from == @to { return @side_of(later.to) != 0 }
  @has_on_one_side(later) or later.has_on_one_side(self)
}

fn Stretch.has_on_one_side(self, other: Stretch) -> Bool {
  (first, second) = (@side_of(other.from), @side_of(other.to))
  (first > 0 and second > 0) or (first < 0 and second < 0)
}

// Whether the point `a` parts along one stretch is the point `b` parts along another, where each
// has `parts` in all.
spec fn meet(one: Stretch, a: Int, other: Stretch, b: Int, parts: Int) -> Bool {
  one.from.x * (parts - a) + one.to.x * a == other.from.x * (parts - b) + other.to.x * b
    and one.from.y * (parts - a) + one.to.y * a == other.from.y * (parts - b) + other.to.y * b
}

// If a stretch leaves room for a later one, then no point of the later one is on it, however finely
// they're divided, except perhaps its start.
pub proof fn room_means_no_touch(earlier: Stretch, a: Int, later: Stretch, b: Int, parts: Int) {
  require earlier.leaves_room_for(later)
  require 0 <= a <= parts and 0 < b <= parts

  claim not meet(earlier, a, later, b, parts)

  if meet(earlier, a, later, b, parts) {
    // Each would have to balance across the other, and leaving room means that one of them can't.
    sides_balance(earlier, a, later, b, parts)
    sides_balance(later, b, earlier, a, parts)
    no_balance(earlier.side_of(later.from), parts - b, earlier.side_of(later.to), b)
    no_balance(later.side_of(earlier.from), parts - a, later.side_of(earlier.to), a)
  }
}

// Where two stretches meet, the ends of one balance across the line of the other.
proof fn sides_balance(one: Stretch, a: Int, other: Stretch, b: Int, parts: Int) {
  require meet(one, a, other, b, parts)

  claim one.side_of(other.from) * (parts - b) + one.side_of(other.to) * b == 0
}

// Two weights on the same side never balance, and nor does one by itself.
proof fn no_balance(first: Int, first_weight: Int, second: Int, second_weight: Int) {
  require first_weight >= 0 and second_weight >= 0 and first_weight + second_weight > 0

  claim if (first > 0 and second > 0)
      or (first < 0 and second < 0)
      or (first == 0 and second != 0 and second_weight > 0) {
    first * first_weight + second * second_weight != 0
  }
}

// Two points fix a line, so stretches that share two points share all those between them.
pub proof fn share_the_points_between(
  one: Stretch,
  other: Stretch,
  first: Point,
  middle: Point,
  last: Point,
) {
  require first < middle <= last and one.passes_through(middle)
  require one.passes_through(first) and one.passes_through(last)
  require other.passes_through(first) and other.passes_through(last)

  claim other.passes_through(middle)

  spec x = last.x - first.x
  spec y = last.y - first.y

  // The way to the middle is parallel to the way to the last point, and so to the other stretch.
  parallels_chain(x, y, one.across(), one.up(), middle.x - first.x, middle.y - first.y)
  parallels_chain(other.across(), other.up(), x, y, middle.x - first.x, middle.y - first.y)
}

// Two directions that are parallel to a third, which is in the middle here, are parallel too.
proof fn parallels_chain(x1: Int, y1: Int, x2: Int, y2: Int, x3: Int, y3: Int) {
  require (x2 != 0 or y2 != 0) and x1 * y2 == y1 * x2 and x2 * y3 == y2 * x3

  claim x1 * y3 == y1 * x3
}
