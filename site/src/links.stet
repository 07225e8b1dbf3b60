// Cutting a line at the grid points that it passes through. Each piece is a link.
import ./grid { Point }
import ./stretch { Stretch }

// A link joins a grid point to the very next one along its line, and points to the right or
// straight up.
pub fn is_link(line: Stretch) -> Bool { line.from < line.to and line.across().gcd(line.up()) == 1 }

pub spec fn lies_along(part: Stretch, line: Stretch) -> Bool {
  line.passes_through(part.from) and line.passes_through(part.to)
}

pub fn links_of(line: Stretch) -> List<Stretch> {
  claim every link: Stretch {
    result.has(link) == (is_link(link) and lies_along(link, line))
  }

  cut_at_grid_points(if line.from < line.to { line } else { line.reversed() })
}

fn cut_at_grid_points(line: Stretch) -> List<Stretch> {
  proved require line.from < line.to
  claim every link in result { is_link(link) and lies_along(link, line) }
  claim every link: Stretch {
    if is_link(link) and lies_along(link, line) { result.has(link) }
  }

  count = line.across().gcd(line.up())
  links = List.filled_by(count, i => Stretch {
    from: part_way(line, i, count),
    to: part_way(line, i + 1, count),
  })

  prove every i, link in links { is_link(link) and lies_along(link, line) } by {
    step_is_a_link(line, link, i)
  }

  prove every link: Stretch {
    if is_link(link) and lies_along(link, line) { links.has(link) }
  } by {
    link_is_a_step(line, link)
    prove links[steps_to(line, link.from)] == link
  }

  links
}

fn part_way(line: Stretch, steps: Int, count: Int) -> Point {
  Point {
    x: line.from.x + line.across() / count * steps,
    y: line.from.y + line.up() / count * steps,
  }
}

// A link that lies along a line skips none of that line's grid points.
pub proof fn skips_no_point(link: Stretch, line: Stretch, point: Point) {
  require is_link(link) and lies_along(link, line) and line.passes_through(point)

  claim point <= link.from or link.to <= point

  spec forward = if line.from < line.to { line } else { line.reversed() }
  link_is_a_step(forward, link)
  points_are_whole_steps(forward, point)
  steps_are_ordered(
    forward,
    link.from,
    steps_to(forward, link.from),
    point,
    steps_to(forward, point),
  )
  steps_are_ordered(
    forward,
    point,
    steps_to(forward, point),
    link.to,
    steps_to(forward, link.from) + 1,
  )
}

// Two links that meet are in line just when they make the same step.
pub proof fn in_line_means_same_step(one: Stretch, other: Stretch, point: Point) {
  require is_link(one) and is_link(other)
  require (point == one.from or point == one.to) and (point == other.from or point == other.to)

  claim (one.side_of(other.from) == 0 and one.side_of(other.to) == 0)
    == (one.across() == other.across() and one.up() == other.up())

  if one.side_of(other.from) == 0 and one.side_of(other.to) == 0 {
    parallel_means_multiple(one.across(), one.up(), other.across(), other.up())
    spec times = multiple(one.across(), one.up(), other.across(), other.up())
    prove times > 0
    no_factor_beats_gcd(times, other.across(), other.up())
  }
}

// The grid points on a line are all a whole number of steps from
// its start, where a step is the line's size over `step_count`.

spec fn step_count(line: Stretch) -> Int { line.across().gcd(line.up()) }
spec fn step_across(line: Stretch) -> Int { line.across() / step_count(line) }
spec fn step_up(line: Stretch) -> Int { line.up() / step_count(line) }

spec fn is_steps_along(point: Point, line: Stretch, steps: Int) -> Bool {
  point.x == line.from.x + step_across(line) * steps
    and point.y == line.from.y + step_up(line) * steps
}

spec fn steps_to(line: Stretch, point: Point) -> Int {
  multiple(step_across(line), step_up(line), point.x - line.from.x, point.y - line.from.y)
}

proof fn steps_make_the_line(line: Stretch) {
  require line.from < line.to

  claim step_count(line) > 0 and is_steps_along(line.to, line, step_count(line))
  claim step_across(line) > 0 or (step_across(line) == 0 and step_up(line) > 0)
  claim -20 <= step_across(line) <= 20 and -20 <= step_up(line) <= 20
  claim step_across(line).gcd(step_up(line)) == 1

  spec common = step_across(line).gcd(step_up(line))

  // If a step's sides had a common factor, the line's would have one that's greater than their gcd.
  factors_multiply(step_across(line), common, step_count(line))
  factors_multiply(step_up(line), common, step_count(line))
  no_factor_beats_gcd(common * step_count(line), line.across(), line.up())
}

proof fn no_factor_beats_gcd(factor: Int, a: Int, b: Int) {
  require -20 <= a <= 20 and -20 <= b <= 20 and (a != 0 or b != 0) and divides_both(factor, a, b)

  claim factor <= a.gcd(b)
}

proof fn factors_multiply(number: Int, factor: Int, scale: Int) {
  require factor > 0 and scale > 0 and number % factor == 0

  claim (number * scale) % (factor * scale) == 0
}

// Points come in the order of their steps.
proof fn steps_are_ordered(line: Stretch, one: Point, i: Int, other: Point, j: Int) {
  require line.from < line.to
  require is_steps_along(one, line, i) and is_steps_along(other, line, j)

  claim (one < other) == (i < j) and (one == other) == (i == j)
}

proof fn steps_stay_on_the_line(line: Stretch, point: Point, steps: Int) {
  require line.from < line.to and is_steps_along(point, line, steps)

  claim line.passes_through(point) == (0 <= steps <= step_count(line))

  steps_are_ordered(line, line.from, 0, point, steps)
  steps_are_ordered(line, point, steps, line.to, step_count(line))
}

proof fn points_are_whole_steps(line: Stretch, point: Point) {
  require line.from < line.to and line.passes_through(point)

  claim is_steps_along(point, line, steps_to(line, point))
  claim 0 <= steps_to(line, point) <= step_count(line)

  steps_make_the_line(line)
  spec x = point.x - line.from.x
  spec y = point.y - line.from.y
  prove step_count(line) * (step_across(line) * y - step_up(line) * x) == 0
  parallel_means_multiple(step_across(line), step_up(line), x, y)
  steps_stay_on_the_line(line, point, steps_to(line, point))
}

proof fn step_is_a_link(line: Stretch, link: Stretch, steps: Int) {
  require line.from < line.to and 0 <= steps < step_count(line)
  require is_steps_along(link.from, line, steps) and is_steps_along(link.to, line, steps + 1)

  claim is_link(link) and lies_along(link, line)

  steps_make_the_line(line)

  // Both its ends are on the line.
  steps_stay_on_the_line(line, link.from, steps)
  steps_stay_on_the_line(line, link.to, steps + 1)
}

proof fn link_is_a_step(line: Stretch, link: Stretch) {
  require line.from < line.to and is_link(link) and lies_along(link, line)

  spec steps = steps_to(line, link.from)
  claim 0 <= steps < step_count(line)
  claim is_steps_along(link.from, line, steps) and is_steps_along(link.to, line, steps + 1)

  points_are_whole_steps(line, link.from)
  points_are_whole_steps(line, link.to)
  steps_are_ordered(line, link.from, steps, link.to, steps_to(line, link.to))

  // A link of several steps would have their number as a common factor.
  spec length = steps_to(line, link.to) - steps
  prove link.across() % length == 0 and link.up() % length == 0
  prove length == 1
}

spec fn divides_both(factor: Int, a: Int, b: Int) -> Bool {
  factor > 0 and a % factor == 0 and b % factor == 0
}

// Euclid's algorithm, for two weights that add `a` and `b` up to a common factor of theirs.
spec fn weights(a: Int, b: Int) -> (Int, Int) {
  require a >= 0 and b >= 0 and a + b > 0
  claim divides_both(result.0 * a + result.1 * b, a, b)
  decreases b

  if b == 0 { return (1, 0) }
  (u, v) = weights(b, a % b)
  prove v * a + (u - a / b * v) * b == u * b + v * (a % b)
  proof remainder_keeps_factors(a, b, u * b + v * (a % b))
  (v, u - a / b * v)
}

proof fn remainder_keeps_factors(a: Int, b: Int, factor: Int) {
  require a >= 0 and b > 0 and divides_both(factor, b, a % b)

  claim divides_both(factor, a, b)
}

// How many times (a, b) goes into (x, y), if they're parallel.
spec fn multiple(a: Int, b: Int, x: Int, y: Int) -> Int {
  if a < 0 or (a == 0 and b == 0) { return 0 }
  (u, v) = weights(a, b.abs())
  u * x + (if b < 0 { -v } else { v }) * y
}

proof fn parallel_means_multiple(a: Int, b: Int, x: Int, y: Int) {
  require 0 <= a <= 20 and -20 <= b <= 20 and a.gcd(b) == 1 and a * y == b * x

  claim x == a * multiple(a, b, x, y) and y == b * multiple(a, b, x, y)

  spec u = weights(a, b.abs()).0
  spec v = if b < 0 { -weights(a, b.abs()).1 } else { weights(a, b.abs()).1 }
  no_factor_beats_gcd(u * a + v * b, a, b)
  prove u * a + v * b == 1  // So u * x + v * y is the multiple.
}
