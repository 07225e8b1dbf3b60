// A proof that no other link in the cloud has a link's first spot, when spots are 10 m apart. So
// two figures that have the same spots are the same figure.
//
// That spot is about 5 m from the link's start, and no link in the cloud is long enough to pass so
// near a grid point without touching it. So a rival that has the spot starts at the same point.
// Two ways out of a point are too far apart by then to round to the same centimeter.
import ./links { is_link }
import ./stretch { Stretch }
import ./travel { Spot, is_part_way, is_quotient, spots_along }

// A link's size across plus its size up or down, in cells.
spec fn blocks(link: Stretch) -> Int { link.across().abs() + link.up().abs() }

// All that the proof needs to know about a link, and about how many spots it has.
spec fn is_cut_into(link: Stretch, count: Int) -> Bool {
  is_link(link)
    and link.is_in_cloud()
    and 10 <= count <= 163
    and 20 * blocks(link) <= 3 * count
    and count <= 10 * blocks(link)
}

proof fn count_suits_length(link: Stretch) {
  require is_link(link) and link.is_in_cloud()

  claim is_cut_into(link, spots_along(link, 10).size)

  count_suits_sides(link.across().abs(), link.up().abs(), spots_along(link, 10).size)
}

proof fn count_suits_sides(x: Int, y: Int, count: Int) {
  require 0 <= x <= 12 and 0 <= y <= 11 and x + y > 0 and count > 0
  require (2 * count - 1) * (2 * count - 1)
    <= 400 * (x * x + y * y)
    < (2 * count + 1) * (2 * count + 1)

  claim 10 <= count <= 163 and 20 * (x + y) <= 3 * count and count <= 10 * (x + y)
}

pub proof fn first_spot_is_its_own(link: Stretch, rival: Stretch) {
  require is_link(link) and link.is_in_cloud() and is_link(rival) and rival.is_in_cloud()
  require spots_along(link, 10).size > 0
  require spots_along(rival, 10).has(spots_along(link, 10)[0])

  claim rival == link

  spec spot = spots_along(link, 10)[0]
  spec count = spots_along(link, 10).size
  spec rival_count = spots_along(rival, 10).size

  // Both have a spot about every 10 m.
  count_suits_length(link)
  count_suits_length(rival)
  if spots_along(rival, 10).find(spot) is some(index) {
    is_just_past_start(spot, link, count)
    starts_there_too(spot, link, rival, 2 * index + 1, rival_count)
    is_its_first_too(spot, rival, 2 * index + 1, rival_count)
    points_the_same_way(spot, link, count, rival, rival_count)
  }
}

// Whether a spot is a few meters to the right of a link's start, or straight above it.
spec fn is_near_start(spot: Spot, link: Stretch) -> Bool {
  (x, y) = (spot.x - 10_000 * link.from.x, spot.y - 10_000 * link.from.y)
  x.abs() + y.abs() <= 750 and (x > 0 or (x == 0 and y > 0))
}

proof fn quotient_bounds(value: Int, side: Int, parts: Int, whole: Int) {
  require 0 < parts < whole < 10_000 and is_quotient(value, 10_000 * side * parts, whole)

  claim if side > 0 {
    0 < value < 10_000 * side
  } else if side < 0 {
    10_000 * side < value < 0
  } else {
    value == 0
  }

  claim value.abs() * whole <= 10_000 * side.abs() * parts < (value.abs() + 1) * whole
}

proof fn is_just_past_start(spot: Spot, link: Stretch, count: Int) {
  require is_cut_into(link, count) and is_part_way(spot, link, 1, 2 * count)

  claim is_near_start(spot, link)

  // It's half a piece along, which is at most 7.5 m across and up together.
  quotient_bounds(spot.x - 10_000 * link.from.x, link.across(), 1, 2 * count)
  quotient_bounds(spot.y - 10_000 * link.from.y, link.up(), 1, 2 * count)
}

// How far (x, y) is to the side of a link's direction, times that link's length, is limited by how
// big x and y are.
proof fn sideways_bound(link: Stretch, x: Int, y: Int, x_limit: Int, y_limit: Int) {
  require link.is_in_cloud() and x.abs() <= x_limit and y.abs() <= y_limit

  claim (link.across() * y - link.up() * x).abs() <= 12 * (x_limit + y_limit)
}

proof fn starts_there_too(spot: Spot, link: Stretch, rival: Stretch, parts: Int, count: Int) {
  require is_near_start(spot, link) and is_cut_into(rival, count)
  require 0 < parts < 2 * count and is_part_way(spot, rival, parts, 2 * count)

  claim rival.from == link.from

  spec x = spot.x - 10_000 * rival.from.x
  spec y = spot.y - 10_000 * rival.from.y
  spec near_x = spot.x - 10_000 * link.from.x
  spec near_y = spot.y - 10_000 * link.from.y

  // The spot is on the rival's line, but for rounding.
  spec aside = rival.across() * y - rival.up() * x
  spec lost_x = 10_000 * rival.across() * parts - x * (2 * count)
  spec lost_y = 10_000 * rival.up() * parts - y * (2 * count)
  sideways_bound(rival, lost_x, lost_y, 2 * count, 2 * count)
  scaling_keeps_order(aside, -24, 2 * count)
  prove aside.abs() <= 24  // A grid point that's off the line is at least 10,000 aside.

  // The link's start is too near the spot to be off that line.
  sideways_bound(rival, near_x, near_y, near_x.abs(), near_y.abs())

  // So it's on the rival, which has no grid points but its ends, and the spot comes after it.
  quotient_bounds(x, rival.across(), parts, 2 * count)
  quotient_bounds(y, rival.up(), parts, 2 * count)
  links.skips_no_point(rival, rival, link.from)
}

proof fn is_its_first_too(spot: Spot, link: Stretch, parts: Int, count: Int) {
  require is_near_start(spot, link) and is_cut_into(link, count)
  require 0 < parts < 2 * count and is_part_way(spot, link, parts, 2 * count)

  claim parts == 1

  spec x = spot.x - 10_000 * link.from.x
  spec y = spot.y - 10_000 * link.from.y
  quotient_bounds(x, link.across(), parts, 2 * count)
  quotient_bounds(y, link.up(), parts, 2 * count)
  scaling_keeps_order(parts, 2, blocks(link))
}

proof fn points_the_same_way(
  spot: Spot,
  link: Stretch,
  count: Int,
  rival: Stretch,
  rival_count: Int,
) {
  require is_cut_into(link, count) and is_part_way(spot, link, 1, 2 * count)
  require is_cut_into(rival, rival_count) and is_part_way(spot, rival, 1, 2 * rival_count)
  require rival.from == link.from

  claim rival == link

  spec gap_x = 10_000 * (link.across() * rival_count - rival.across() * count)
  spec gap_y = 10_000 * (link.up() * rival_count - rival.up() * count)
  same_quotient(spot.x - 10_000 * link.from.x, link.across(), count, rival.across(), rival_count)
  same_quotient(spot.y - 10_000 * link.from.y, link.up(), count, rival.up(), rival_count)
  sideways_bound(rival, gap_x, gap_y, 326 * rival_count, 326 * rival_count)
  prove rival.across() * gap_y - rival.up() * gap_x
    == 10_000 * (rival.side_of(link.to) * rival_count)
  prove rival.side_of(link.to) == 0  // Any turn would show in the centimeters.
  links.in_line_means_same_step(rival, link, link.from)
}

// Two fractions that round to the same number are less than one apart.
proof fn same_quotient(value: Int, side: Int, count: Int, other_side: Int, other_count: Int) {
  require 0 < count <= 163 and is_quotient(value, 10_000 * side, 2 * count)
  require 0 < other_count <= 163 and is_quotient(value, 10_000 * other_side, 2 * other_count)

  claim (10_000 * (side * other_count - other_side * count)).abs() <= 326 * other_count

  spec lost = 10_000 * side - value * (2 * count)
  prove (lost * other_count).abs() <= 326 * other_count
}
