import math
import ./shapes { at, line }
import ./storm { Storm }

test "a line is cut at each grid point that it passes through" {
  expect Figure.of([line(8, 2, 4, 4)]).links == [line(4, 4, 6, 3), line(6, 3, 8, 2)]
  expect Figure.of([line(5, 3, 5, 1)]).links == [line(5, 1, 5, 2), line(5, 2, 5, 3)]
  expect Figure.of([line(4, 0, 6, 3)]).links == [line(4, 0, 6, 3)]
}

test "a line is the same figure whether it's drawn whole or in overlapping pieces" {
  expect Figure.of([line(4, 0, 10, 3)]) == Figure.of([line(10, 3, 6, 1), line(4, 0, 8, 2)])
}

test "a line has a link between each grid point on it and the next" (whole: Stretch) {
  on_line =
    grid.all_points.filter(point => whole.distance_to(F64(point.x), F64(point.y)) < 0.000001)
  expect Figure.of([whole]).links
    == List.filled_by(on_line.size - 1, i => Stretch { from: on_line[i], to: on_line[i + 1] })
}

test "a line's links add up to its length, and its only kinks are its ends" (whole: Stretch) {
  figure = Figure.of([whole])
  expect (math.sum_of(figure.links, link => link.length()) - whole.length()).abs() < 0.000001
  expect figure.kinks().sorted() == [whole.from, whole.to].sorted()
}

test "bends, forks and tips are kinks" {
  figure = Figure.of([line(8, 10, 8, 4), line(8, 4, 10, 0), line(8, 7, 12, 5)])
  expect figure.kinks().sorted() == [at(8, 4), at(8, 7), at(8, 10), at(10, 0), at(12, 5)]
}

test "lines that cross make a kink only at a grid point, and lines that join up straight make none" {
  expect Figure.of([line(4, 0, 6, 2), line(4, 2, 6, 0)]).kinks().has(at(5, 1))
  expect Figure.of([line(4, 0, 5, 1), line(4, 1, 5, 0)]).kinks().size == 4
  expect Figure.of([line(4, 0, 6, 1), line(8, 2, 6, 1)]).kinks().sorted() == [at(4, 0), at(8, 2)]
}

test "a bolt's kinks are just the ends of its stretches" (storm: Storm) {
  bolt = storm.bolt()
  ends = bolt.stretches.map(part => part.to) + [bolt.root]
  expect Figure.of(bolt.stretches).kinks().sorted() == ends.sorted()
}

test "erasing the middle of a line leaves two lines" {
  var figure = Figure.of([line(5, 0, 5, 3)])
  figure.erase(line(5, 1, 5, 2))
  expect figure == Figure.of([line(5, 0, 5, 1), line(5, 3, 5, 2)])
}
