import ./shapes { at }

fn has_mirror(places: [Point], wanted: Int) -> Bool { line_of(places, wanted) is not none }

test "two posts make a mirror line through the cloud, but not along its edge or past its corner" {
  expect has_mirror([at(1, 4), at(12, 13)], 2) and has_mirror([at(10, 13), at(10, 14)], 2)
  expect not has_mirror([at(1, 0), at(19, 0)], 2) and not has_mirror([at(1, 11), at(19, 11)], 2)
  expect not has_mirror([at(4, 13), at(4, 14)], 2) and not has_mirror([at(1, 5), at(1, 9)], 2)
  expect not has_mirror([at(2, 9), at(6, 13)], 2) and has_mirror([at(2, 8), at(7, 13)], 2)
}

test "three posts make a mirror line only once they're all placed, and exactly in line" {
  expect not has_mirror([], 3) and not has_mirror([at(0, 5), at(2, 5)], 3)
  expect has_mirror([at(0, 5), at(2, 5), at(19, 5)], 3)
  expect not has_mirror([at(0, 5), at(2, 5), at(19, 6)], 3)
  expect has_mirror([at(0, 0), at(2, 1), at(18, 9)], 3)
}

// This works by slopes and heights, and looks only at the cloud's two sides.
fn cuts_cloud(one: Point, other: Point) -> Bool {
  if one.x == other.x { return 4 < one.x < 16 }
  heights =
    [4, 16].map(x => F64(one.y) + F64((x - one.x) * (other.y - one.y)) / F64(other.x - one.x))
  max(heights[0], heights[1]) > 0.0 and min(heights[0], heights[1]) < 11.0
}

// Three places are in line when the longest way between them is as long as the other two.
fn are_in_line(places: [Point]) -> Bool {
  ways = [(0, 1), (1, 2), (2, 0)]
    .map(((a, b)) => F64(places[a].x - places[b].x).hypot(F64(places[a].y - places[b].y)))
    .sorted()
  ways[0] + ways[1] - ways[2] < 1e-9
}

test "wherever two or three posts stand, in any order, a plain model agrees" {
  set_time_limit(120s)
  free = grid.all_points.filter(point => point.is_clear_of_cloud())
  for first in free {
    for second in free.filter(point => point != first) {
      cuts = cuts_cloud(first, second)
      expect has_mirror([first, second], 2) == cuts
      for third in free.filter(point => point != first and point != second) {
        places = [first, second, third]
        expect has_mirror(places, 3) == (cuts and are_in_line(places))
      }
    }
  }
}
