import ./shapes { at }

test "any saved moves give a round that saves and resumes as itself" (saved: Progress) {
  played = saved.resume()
  expect json.decode<Progress>(json.encode(Progress.of(played))).resume() == played
}

test "saved posts that break the rules are left out" {
  places = [at(10, 5), at(0, 0), at(0, 0), at(1, 0), at(2, 0)]
  saved = Progress {
    storm: Storm { level: :supercell, number: 1 },
    posts: places.map(place => PlacedPost { place, arcs: [] }),
    lines: [],
    has_flashed: false,
  }

  expect saved.resume().posts.map(post => post.place) == [at(0, 0), at(1, 0)]
}
