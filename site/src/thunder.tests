import ./shapes { at, line }
import ./storm { Storm }

test "a stretch that lies broadside arrives as one clap" {
  // It's 1,000 m away at its middle and 1,005 m at its ends, which is 2.915 s to 2.930 s.
  trace = hear(Figure.of([line(10, 4, 10, 6)]), at(0, 5))
  expect trace.claps() == [Clap { first: 116, last: 117 }]
  expect trace.levels[116] + trace.levels[117] == trace.levels.sum()
}

test "a stretch that points at the post rumbles evenly between the cracks of its ends" {
  // It runs from 1,000 m to 1,400 m away, and sound goes 8.575 m in a tick.
  trace = hear(Figure.of([line(10, 5, 14, 5)]), at(0, 5))
  expect trace.claps() == [Clap { first: 116, last: 116 }, Clap { first: 163, last: 163 }]
  expect trace.levels[117..163].all(level => level is 8 | 9)
  expect trace.levels.sum() == 400 + 2 * 80
}

test "a long stretch claps where it passes closest, though it has no kink there" {
  // It passes 600 m from the post, and its ends are 721 m and 849 m away. Ticks 70 and 71 bring
  // 172 m and 85 m of it, and those on either side under 80 m.
  claps = hear(Figure.of([line(6, 1, 6, 11)]), at(0, 5)).claps()
  expect claps.map(clap => (clap.first, clap.last)) == [(70, 71), (84, 84), (98, 98)]
}

test "an empty figure is silent" {
  expect hear(Figure(), at(0, 0)).levels.all(level => level == 0)
}

// The claps of a trace that's 80 m loud at these ticks, and just short of that at all the others.
fn claps_of(loud: [Int]) -> List<(Int, Int)> {
  trace = Trace { levels: List.filled_by(tick_count, tick => if loud.has(tick) { 80 } else { 79 }) }
  trace.claps().map(clap => (Int(clap.first), Int(clap.last)))
}

test "a clap bridges one quiet tick, but not two" {
  expect claps_of([]).is_empty()
  expect claps_of([10, 12, 14]) == [(10, 14)]
  expect claps_of([10, 13, 14]) == [(10, 10), (13, 14)]
  expect claps_of([0, 289]) == [(0, 0), (289, 289)]
}

test "even with all its arcs drawn, one post rules out most of the cloud" {
  level = each(storm.Level.all)
  for number in 1..=25 {
    figure = Figure.of(Storm { level, number }.bolt().stretches)
    for post in [at(2, 0), at(0, 7), at(10, 13), at(20, 14)] {
      claps = hear(figure, post).claps()
      on_arcs = grid.cloud_points.count(point => claps.any(clap => clap.could_be_from(point, post)))
      expect on_arcs < grid.cloud_points.size / 2
    }
  }
}

// The length of bolt within `reach` meters of the post, by geometry and not by adding up pieces.
fn meters_within(storm: Storm, post: Point, reach: F64) -> F64 {
  var total = 0.0
  for part in storm.bolt().stretches {
    (x, y) = (F64(post.x - part.from.x) * 100.0, F64(post.y - part.from.y) * 100.0)
    along = (x * F64(part.across()) + y * F64(part.up())) / part.length()
    half_chord = max(reach * reach - (x * x + y * y - along * along), 0.0).sqrt()
    total += max(min(along + half_chord, part.length() * 100.0) - max(along - half_chord, 0.0), 0.0)
  }

  total
}

test "by any tick, a post has heard just the bolt that's within reach" (
  storm: Storm,
  post: Point,
  tick: Tick,
) {
  figure = Figure.of(storm.bolt().stretches)
  reach = F64(tick) * 8.575
  kinks =
    figure.kinks().count(kink => F64(kink.x - post.x).hypot(F64(kink.y - post.y)) * 100.0 < reach)
  heard = hear(figure, post).levels[..tick].sum() - 80 * kinks

  // Each link is a whole number of pieces, so it may be out by a meter.
  expect (F64(heard) - meters_within(storm, post, reach)).abs() <= F64(figure.links.size)
}

test "likeness is the share of the sound that two traces have in common" {
  post = at(0, 5)
  whole = hear(Figure.of([line(10, 5, 14, 5)]), post)
  expect whole.likeness(whole) == 100 and whole.likeness(hear(Figure(), post)) == 0

  // They share 200 m and one crack, out of 400 m and three cracks.
  expect whole.likeness(hear(Figure.of([line(10, 5, 12, 5)]), post)) == 280 * 100 / 640
}
