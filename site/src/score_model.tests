// Two slow models of the README's rule for a score, in meters and floats. They share no code with
// the score, or with the figures and spots that it's worked out from.
import math
import random
import ./figure { Figure }
import ./grid { Point }
import ./score
import ./shapes { at, line }
import ./storm { Storm }
import ./stretch { Stretch }

data Place { x: F64, y: F64 }

fn place_of(point: Point) -> Place { Place { x: 100.0 * F64(point.x), y: 100.0 * F64(point.y) } }

fn Place.meters_to(self, other: Place) -> F64 { (other.x - @x).hypot(other.y - @y) }

fn length_of(part: Stretch) -> F64 { place_of(part.from).meters_to(place_of(part.to)) }

// The lines from each grid point that's drawn over to the next, each only once.
fn pieces_of(lines: [Stretch]) -> List<Stretch> {
  var pieces = Set<Stretch>()
  for whole in lines {
    points = grid.all_points.filter(point => meters_to_line(place_of(point), whole) < 0.001)
    for i in 1..points.size { pieces.add(Stretch { from: points[i - 1], to: points[i] }) }
  }

  var listed = List<Stretch>()
  for piece in pieces { listed.push(piece) }
  listed
}

// Places that are evenly spread over the lines, about `meters` apart.
fn places_on(lines: [Stretch], meters: F64) -> List<Place> {
  var places = List<Place>()
  for piece in pieces_of(lines) {
    (from, to) = (place_of(piece.from), place_of(piece.to))
    count = (length_of(piece) / meters).round().to_int_clamped()
    for i in 0..count {
      along = (F64(i) + 0.5) / F64(count)
      places.push(Place {
        x: from.x + (to.x - from.x) * along,
        y: from.y + (to.y - from.y) * along,
      })
    }
  }

  places
}

fn meters_to_line(place: Place, part: Stretch) -> F64 {
  (from, to) = (place_of(part.from), place_of(part.to))
  (x, y, across, up) = (place.x - from.x, place.y - from.y, to.x - from.x, to.y - from.y)
  along = (x * across + y * up) / length_of(part)
  if along <= 0.0 { return place.meters_to(from) }
  if along >= length_of(part) { return place.meters_to(to) }
  (x * up - y * across).abs() / length_of(part)
}

// The average credit, as a percentage, of places that are this far from the other figure.
fn average_credit(distances: [F64]) -> F64 {
  if distances.is_empty() { return 0.0 }
  100.0 * math.sum_of(distances, meters => max(1.0 - meters / 150.0, 0.0)) / F64(distances.size)
}

fn least<T>(items: [T], measure: fn(T) -> F64) -> F64 {
  var found = 1000.0
  for item in items { found = min(found, measure(item)) }
  found
}

fn expect_credit(percent: Int, lines: [Stretch], targets: [Stretch]) {
  // The first model measures between spots, as the README says. The score's spots are rounded to
  // the centimeter, which is worth under 0.03%, and then the score is rounded down.
  target_spots = places_on(targets, 10.0)
  by_spots = average_credit(
    places_on(lines, 10.0).map(spot => least(target_spots, it => spot.meters_to(it)))
  )
  expect by_spots - 1.03 < F64(percent) < by_spots + 0.03

  // The second measures to the lines themselves, every 2 m. The nearest spot may be 5.1 m further
  // off than the nearest line, and looking only every 10 m may be out by 1% either way.
  distances = places_on(lines, 2.0).map(place => least(targets, it => meters_to_line(place, it)))
  expect F64(percent) < average_credit(distances) + 1.0
  expect F64(percent) > average_credit(distances.map(meters => meters + 5.1)) - 2.0
}

fn expect_score(sketch: [Stretch], bolt: [Stretch]) {
  scored = score.of(Figure.of(sketch), Figure.of(bolt))
  expect_credit(scored.found, bolt, sketch)
  expect_credit(scored.on_target, sketch, bolt)
}

// A near miss at a bolt. Some kinks are a point or two out, and some stretches are left out.
fn misdrawn(bolt: [Stretch], seed: Int) -> List<Stretch> {
  var rng = random.new(seed), moved = Map<Point, Point>()
  for point in [bolt[0].from] + bolt.map(part => part.to) {
    slip = rng.below(3)
    moved[point] = at(
      (point.x + rng.between(-slip, slip)).clamp(4, 16),
      (point.y + rng.between(-slip, slip)).clamp(0, 11),
    )
  }

  var sketch = List<Stretch>()
  for part in bolt {
    if rng.below(5) > 0 and stretch.between(moved[part.from], moved[part.to]) is some(drawn) {
      sketch.push(drawn)
    }
  }

  sketch
}

test "a near miss at a forked bolt scores as the models say" (storm: Storm, seed: Int) {
  set_time_limit(120s)
  bolt = storm.bolt().stretches
  expect_score(misdrawn(bolt, seed), bolt)
}

test "any two lines score as the models say" (drawn: Stretch, real: Stretch) {
  expect_score([drawn], [real])
}

test "lines that cross, overlap, or nearly agree score as the models say" {
  expect_score([line(4, 0, 5, 4)], [line(4, 4, 5, 0)])
  expect_score([line(4, 0, 10, 3), line(12, 4, 6, 1)], [line(4, 1, 12, 3)])
  expect_score([line(4, 0, 16, 11)], [line(4, 0, 15, 10)])
}

test "a diagonal that's one point to the side is 71 m off, except at one end" {
  // 495 m of its 566 m earn 52.9%. The rest goes from 71 m to 100 m off and earns 45.9%, which
  // makes 52.0% in all. Measuring to spots takes a little off that.
  expect score.of(Figure.of([line(5, 0, 9, 4)]), Figure.of([line(4, 0, 8, 4)]))
    == score.Score { found: 51, on_target: 51 }
}
