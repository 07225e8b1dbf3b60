// A sketch is scored by distance, both ways. A sketch that leaves out a branch is far from some of
// the bolt, and one that scribbles over everything is mostly far from the bolt itself.
import ./figure { Figure }
import ./signature
import ./stretch { Stretch }
import ./travel { Spot, spots_along, squared_distance }

// A line earns full credit if it's exactly right, and less in proportion until it's this far off.
pub const reach_meters = 150
const reach_cm = reach_meters * 100

// Both figures are measured at spots that are this far apart.
const meters_per_spot = 10

pub type Percent = Int where 0 <= it <= 100

// `found` is how near the bolt is to the sketch, and `on_target` how near the sketch is to the
// bolt.
pub data Score { found: Percent, on_target: Percent }

pub fn Score.points(self) -> Percent {
  // One half can't make up for the other.
  claim result <= min(@found, @on_target)
  claim (result == 100) == (@found == 100 and @on_target == 100)

  @found * @on_target / 100
}

pub fn of(sketch: Figure, bolt: Figure) -> Score {
  claim if sketch.is_empty() { result.points() == 0 }
  claim result.found == nearness(spots_of(bolt), spots_of(sketch))
  claim result.on_target == nearness(spots_of(sketch), spots_of(bolt))

  // Nothing but the bolt itself scores 100, and that always does.
  claim if sketch.is_in_cloud() and bolt.is_in_cloud() and not bolt.is_empty() {
    (result.points() == 100) == (sketch == bolt)
  }

  claim if sketch.is_in_cloud()
      and bolt.is_in_cloud()
      and not bolt.is_empty()
      and not sketch.is_empty() {
    (result.found == 100) == is_part_of(bolt, sketch)
      and (result.on_target == 100) == is_part_of(sketch, bolt)
  }

  (drawn, real) = (spots_of(sketch), spots_of(bolt))
  proof spots_show_links(sketch, drawn, bolt, real)
  proof spots_show_links(bolt, real, sketch, drawn)
  proof parts_of_each_other(sketch, bolt)
  Score { found: nearness(real, drawn), on_target: nearness(drawn, real) }
}

spec fn is_part_of(one: Figure, other: Figure) -> Bool {
  every link in one.links { other.links.has(link) }
}

spec fn are_spots_of(spots: [Spot], figure: Figure) -> Bool {
  every spot: Spot {
    spots.has(spot) == any link in figure.links { spots_along(link, 10).has(spot) }
  }
}

fn spots_of(figure: Figure) -> List<Spot> {
  claim are_spots_of(result, figure)

  figure.links.flat_map(link => spots_along(link, meters_per_spot))
}

// The average credit of `spots`.
fn nearness(spots: [Spot], targets: [Spot]) -> Percent {
  claim (result == 100) == (not spots.is_empty() and spots.all(spot => targets.has(spot)))
  claim if targets.is_empty() { result == 0 }
  claim if not spots.is_empty() {
    result == spots.sum(spot => 15_000 - gap(spot, targets)) * 100 / (spots.size * 15_000)
  }

  if spots.is_empty() { return 0 }
  var total = 0
  for spot in spots { total += reach_cm - gap(spot, targets) }
  total * 100 / (spots.size * reach_cm)
}

spec fn is_nearer_than(cm: Int, spot: Spot, target: Spot) -> Bool {
  (across, up) = (target.x - spot.x, target.y - spot.y)
  across * across + up * up < cm * cm
}

// The distance to the nearest target in centimeters, or `reach_cm` if none is within reach.
fn gap(spot: Spot, targets: [Spot]) -> Int {
  claim 0 <= result <= reach_cm
  claim (result == 0) == targets.has(spot)
  claim if targets.is_empty() { result == reach_cm }
  claim every target in targets { not is_nearer_than(result, spot, target) }
  claim result == reach_cm or any target in targets { is_nearer_than(result + 1, spot, target) }

  var least = reach_cm * reach_cm
  for i, target in targets {
    invariant 0 <= least <= reach_cm * reach_cm and (least == 0) == targets[..i].has(spot)
    invariant every earlier in targets[..i] { least <= squared_distance(spot, earlier) }
    invariant least == reach_cm * reach_cm
      or any earlier in targets[..i] { least == squared_distance(spot, earlier) }

    least = min(least, squared_distance(spot, target))
  }

  least.isqrt()
}

// A figure's spots are all another's just when its links are.
proof fn spots_show_links(one: Figure, its_spots: [Spot], other: Figure, other_spots: [Spot]) {
  require are_spots_of(its_spots, one) and are_spots_of(other_spots, other)

  claim its_spots.is_empty() == one.is_empty()
  claim if one.is_in_cloud() and other.is_in_cloud() {
    its_spots.all(spot => other_spots.has(spot)) == is_part_of(one, other)
  }

  if not its_spots.is_empty() { prove its_spots.has(its_spots[0]) }
  if not one.is_empty() { prove its_spots.has(spots_along(one.links[0], 10)[0]) }

  if one.is_in_cloud() and other.is_in_cloud() and its_spots.all(spot => other_spots.has(spot)) {
    prove every link in one.links { other.links.has(link) } by {
      spec first = spots_along(link, 10)[0]
      prove its_spots.has(first) and other_spots.has(first)
      prove every rival in other.links {
        if spots_along(rival, 10).has(first) { rival == link }
      } by {
        signature.first_spot_is_its_own(link, rival)
      }
    }
  }
}

proof fn parts_of_each_other(one: Figure, other: Figure) {
  claim (is_part_of(one, other) and is_part_of(other, one)) == (one == other)

  if is_part_of(one, other) and is_part_of(other, one) {
    same_members_sorted(one.links, other.links, (a, b) => a < b)
  }
}

// The same lines get the same score, in any order, from either end, and however often repeated.
pub proof fn drawing_order_is_ignored(one: [Stretch], other: [Stretch], bolt: Figure) {
  require figure.are_among(one, other) and figure.are_among(other, one)

  claim of(Figure.of(one), bolt) == of(Figure.of(other), bolt)

  figure.drawing_order_is_forgotten(one, other)
}

// A line scores the same whether it's drawn whole, or in pieces that may overlap.
pub proof fn pieces_are_ignored(one: [Stretch], other: [Stretch], bolt: Figure) {
  require figure.are_covered(one, other) and figure.are_covered(other, one)

  claim of(Figure.of(one), bolt) == of(Figure.of(other), bolt)

  figure.pieces_are_forgotten(one, other)
}
