import ./figure { Figure }
import ./shapes { at, line }
import ./stretch

test "a chart leaves out nothing that could be drawn in the cloud" (
  post: Point,
  one: Int,
  other: Int,
) {
  if not post.is_clear_of_cloud() { return }
  points = grid.cloud_points
  drawn = stretch.between(points[one.floor_mod(points.size)], points[other.floor_mod(points.size)])
    else return
  levels = thunder.hear(Figure.of([drawn]), post).levels
  span = span_for(post)
  expect levels[span.start..span.end].sum() == levels.sum()
}

test "an outline has a corner in the middle of each tick" {
  // Tick 116 ends at 1,003.3 m, which takes in the middle 162 m. The rest and both cracks follow.
  trace = thunder.hear(Figure.of([line(10, 4, 10, 6)]), at(0, 5))
  expect trace.levels[116..118] == [162, 198]
  expect outline(trace, Span { start: 115, end: 119 })
    == "M115 0L115.5 0L116.5 -76L117.5 -79L118.5 0L119 0Z"
}

test "claps that are close together share the space between them" {
  claps = [Clap { first: 50, last: 50 }, Clap { first: 54, last: 54 }, Clap { first: 80, last: 81 }]
  expect targets(claps).map(it => (it.from, it.to)) == [(45.5, 52.5), (52.5, 59.5), (76.0, 86.0)]
}

test "each clap's button takes in all of that clap, and none of another's button" (
  sizes: List<(u8, u8)>,
) {
  var claps = List<Clap>(), first = 0
  for (length, quiet) in sizes {
    last = first + Int(length) % 25
    if last >= tick_count { break }
    claps.push(Clap { first, last })
    first = last + 3 + Int(quiet) % 15
  }

  found = targets(claps)
  expect found.map(target => target.clap) == claps
  for i, target in found {
    expect target.from <= F64(target.clap.first) and F64(target.clap.last + 1) <= target.to
    expect i == 0 or found[i - 1].to <= target.from
  }
}
