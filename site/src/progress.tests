import ./shapes { at, line }
import ./sketch { Sketch }

test "any saved moves give a round that saves and resumes as itself" (saved: Progress) {
  played = saved.resume()
  expect json.decode<Progress>(json.encode(Progress.of(played))).resume() == played
}

// Generated claps are hardly ever ones that a post heard, so this picks among the real ones.
test "a round with arcs and a sketch is the same after it's been saved as text" (
  storm: Storm,
  is_selected: [Bool; 8],
  has_flashed: Bool,
  was_seen_before: Bool,
) {
  var played = Round(storm)
  for place in [at(1, 0), at(19, 6)] {
    expect played.place_post(place)
    claps = played.posts[played.posts.size - 1].trace.claps()
    played.set_arcs(played.posts.size - 1, claps.filter(clap => is_selected[clap.first % 8]))
  }

  played.set_sketch(Figure.of(storm.bolt().stretches[1..] + [line(4, 11, 16, 0)]))
  if has_flashed { played.flash(was_seen_before) }
  expect json.decode<Progress>(json.encode(Progress.of(played))).resume() == played
}

test "a take-back that's been used is still used after it's been saved as text" {
  var played = Round(Storm { level: :spark, number: 1 })
  expect played.place_post(at(1, 4))
  played.take_back()
  var resumed = json.decode<Progress>(json.encode(Progress.of(played))).resume()
  expect resumed == played and resumed.place_post(at(1, 4)) and not resumed.can_take_back()
}

test "saved posts that break the rules are left out" {
  places = [at(10, 5), at(0, 0), at(0, 0), at(1, 0), at(2, 0)]
  saved = Progress {
    storm: Storm { level: :supercell, number: 1 },
    posts: places.map(place => PlacedPost { place, arcs: [] }),
    lines: [],
    has_flashed: false,
  }

  expect saved.resume().posts.map(post => post.place) == [at(0, 0), at(1, 0)]
}

test "saved lines that leave the cloud are left out, and so are arcs that weren't heard" {
  // From this post, the tip at (6, 0) is 500 m away, which is in tick 58.
  (heard, unheard) = (Clap { first: 58, last: 58 }, Clap { first: 58, last: 59 })
  saved = Progress {
    storm: Storm { level: :spark, number: 1 },
    posts: [PlacedPost { place: at(1, 0), arcs: [unheard, heard, heard] }],
    lines: [line(3, 0, 6, 0), line(5, 5, 6, 3), line(9, 11, 9, 12), line(16, 4, 17, 4)],
    has_flashed: false,
  }

  expect saved.resume().sketch.links == [line(5, 5, 6, 3)]
  expect saved.resume().posts[0].arcs == [heard]
}

fn save_and_resume(played: Chase) -> Chase? {
  json.decode<ChaseProgress>(json.encode(ChaseProgress.of(played))).resume()
}

test "a chase is the same after it's been saved as text, at every step and with free posts" {
  spending = each([3, 1, 1, 1], [0, 0, 3, 2], [1, 2, 0, 0])
  var played = Chase(412)
  for i, spent in spending {
    for row in 0..=3 {
      if row == spent {
        played.make(:set_sketch(Sketch(Figure.of([line(8, 11, 9, i)]))))
        played.flash(was_seen_before: i == 2)
      }

      played.make(:place_post(at(1, row)))
      played.make(:set_arcs(0, played.round.posts[0].trace.claps()[1..].list()))
      expect save_and_resume(played) == played
    }

    played.go_on()
    expect save_and_resume(played) == played
  }

  expect played.posts_spent() == spending.sum()
}

test "a saved chase that skips a storm, mixes two chases or has too many posts isn't resumed" {
  var played = Chase(1)
  for row in 0..3 { played.make(:place_post(at(1, row))) }
  played.flash(was_seen_before: false)
  played.go_on()

  var saved = ChaseProgress.of(played)
  expect saved.resume() is not none
  match each(1..=5) {
    1 => saved.round.storm.level = :tempest
    2 => saved.flashed[0].storm.number = 2
    3 => saved.flashed[0].has_flashed = false
    4 => saved.round.allowance = 2
    else => saved.round.allowance = none
  }

  expect saved.resume() is none
}
