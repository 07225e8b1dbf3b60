import ./shapes { at, line }

// Its bolt runs (11, 11), (8, 8), (9, 3), (8, 0), with a branch from (9, 3) to (6, 0).
const first_spark = Storm { level: :spark, number: 1 }

fn with_three_posts(storm: Storm) -> Round {
  var round = Round(storm)
  for place in [at(1, 0), at(19, 0), at(12, 13)] { _ = round.place_post(place) }
  round
}

test "a post can't go in the cloud, beside it, or on another, and there are only so many" {
  var round = Round(first_spark)
  expect not round.place_post(at(10, 5)) and not round.place_post(at(3, 0))
  expect not round.place_post(at(17, 12)) and not round.place_post(at(10, 12))
  expect round.place_post(at(2, 0)) and not round.place_post(at(2, 0))
  expect round.place_post(at(18, 0)) and round.place_post(at(10, 13))
  expect round.posts_left() == 0 and not round.place_post(at(0, 0))
}

test "the newest post can be taken back just once, and comes back without its arcs" {
  var round = with_three_posts(first_spark)
  bare = round.posts[2]
  for i in 0..3 { round.set_arcs(i, round.posts[i].trace.claps()) }
  round.set_sketch(Figure.of([line(11, 11, 8, 8)]))
  before = round
  round.take_back()
  expect round == Round { ..before, posts: before.posts[..2], has_taken_back: true }

  expect round.place_post(at(12, 13)) and not round.can_take_back()
  round.take_back()
  expect round.posts == before.posts[..2] + [bare]
}

test "nothing is taken back with no post, after the flash or in a chase" {
  (has_post, has_flashed, allowance) =
    each<(Bool, Bool, Size?)>((false, false, none), (true, true, none), (true, false, 3))
  var round = Round(first_spark, allowance: allowance)
  if has_post { expect round.place_post(at(1, 4)) }
  if has_flashed { round.flash(was_seen_before: false) }
  before = round
  round.take_back()
  expect round == before and not round.can_take_back()
}

test "a clap that the post didn't hear draws no arc" {
  var round = with_three_posts(first_spark)
  heard = round.posts[0].trace.claps()[0]
  round.set_arcs(0, [Clap { first: 3, last: 9 }, heard, heard])
  expect round.posts.map(post => post.arcs.size) == [1, 0, 0]
}

test "selecting claps at one post leaves the other posts' arcs alone" {
  var round = with_three_posts(first_spark)
  claps = round.posts.map(post => post.trace.claps())
  for i in 0..3 { round.set_arcs(i, claps[i]) }
  round.set_arcs(1, [claps[1][2], claps[1][0]])
  expect round.posts.map(post => post.arcs) == [claps[0], [claps[1][0], claps[1][2]], claps[2]]
}

test "with every arc drawn, all the posts agree at each kink" (storm: Storm) {
  var round = with_three_posts(storm)
  expect round.crossings().is_empty()
  for i in 0..round.posts.size { round.set_arcs(i, round.posts[i].trace.claps()) }
  for part in storm.bolt().stretches {
    expect round.crossings()
      .has(Crossing { point: part.from, posts: storm.level.posts, glows: true })
    expect round.crossings().has(Crossing { point: part.to, posts: storm.level.posts, glows: true })
  }
}

test "two posts that agree make a point glow only at a level that has just two" {
  (level, glows) = each((storm.Level.tempest, false), (storm.Level.supercell, true))
  var round = Round(Storm { level, number: 1 })
  for i, place in [at(1, 0), at(19, 0)] {
    expect round.place_post(place)
    round.set_arcs(i, round.posts[i].trace.claps())
  }

  expect round.crossings().has(Crossing { point: round.storm.bolt().root, posts: 2, glows })
}

test "the bolt and the score are hidden until the flash, and then the sketch is final" {
  var round = Round(first_spark)
  round.set_sketch(Figure.of([line(16, 0, 16, 4)]))
  expect round.revealed_bolt() is none and round.score() is none

  round.flash(was_seen_before: false)
  round.set_sketch(round.revealed_bolt() else panic("the flash shows the bolt"))
  expect round.score() == Score { found: 0, on_target: 0 }
}

test "an allowance limits the posts until the flash, and the level always does" {
  (allowance, accepted) = each((1, 1), (2, 2), (3, 3), (6, 3))
  var round = Round(first_spark, allowance: allowance)
  for row in 0..5 { expect round.place_post(at(0, row)) == (row < accepted) }

  round.flash(was_seen_before: false)
  for row in 0..5 { expect round.place_post(at(20, row)) == (accepted + row < 3) }
}

fn glowing(round: Round) -> List<Point> {
  round.crossings().filter(crossing => crossing.glows).map(crossing => crossing.point)
}

test "in a chase, every kink glows once all the posts so far have their arcs" (storm: Storm) {
  var round = Round(storm, allowance: 3)
  expect round.crossings().is_empty()
  for i, place in [at(1, 4), at(19, 2), at(12, 13)][..storm.level.posts] {
    expect round.place_post(place) and glowing(round).is_empty()
    round.set_arcs(i, round.posts[i].trace.claps())
    expect round.bolt.kinks().all(kink => glowing(round).has(kink))
  }
}

test "in a chase, two posts make a mirror line, which is foreseen only where one would go" {
  allowance = each(1, 2, 3)
  var round = Round(first_spark, allowance: allowance)
  expect round.mirror_line_with(at(1, 5)) is none and round.place_post(at(1, 5))
  expect round.mirror_line() is none
  expect (round.mirror_line_with(at(19, 5)) is not none) == (allowance >= 2)
  if not round.place_post(at(19, 5)) { return }

  expect round.mirror_line() == line(1, 5, 19, 5) and round.mirror_line_with(at(12, 13)) is none
  expect (round.mirror_line_with(at(0, 5)) is not none) == (allowance == 3)
  if round.place_post(at(12, 13)) { expect round.mirror_line() is none }
}
