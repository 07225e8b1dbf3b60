// Posts that stand in one line can't tell a point from its mirror image in that line. This knows
// only where the posts are, so it can give away nothing about the bolt.
import ./grid { Point }
import ./stretch { Stretch }

spec fn is_mirror_of(line: Stretch, places: [Point]) -> Bool {
  (every place in places { line.side_of(place) == 0 })
    and (any point: Point { point.is_in_cloud() and line.side_of(point) > 0 })
    and (any point: Point { point.is_in_cloud() and line.side_of(point) < 0 })
}

// The mirror line of posts at these places, in a round where it takes `wanted` posts. It runs on
// past both ends of the result.
pub fn line_of(places: [Point], wanted: Int) -> Stretch? {
  claim if result is some(found) { places.size == wanted and is_mirror_of(found, places) }
  claim if places.size == wanted >= 2 and stretch.between(places[0], places[1]) is some(joining) {
    (result is not none) == is_mirror_of(joining, places)
  }

  proof grid.cloud_points_are_the_cloud()
  if places.size != wanted { return none }
  line = try stretch.between(try places.get(0), try places.get(1))
  is_mirror = places.all(place => line.side_of(place) == 0)
    and grid.cloud_points.any(point => line.side_of(point) > 0)
    and grid.cloud_points.any(point => line.side_of(point) < 0)
  if is_mirror { line } else { none }
}
