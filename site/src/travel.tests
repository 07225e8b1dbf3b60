import ./shapes { at, line }

test "sound takes 2.915 seconds to go a kilometer, which is in tick 116" {
  expect arrival_tick(spot_at(at(8, 6)), at(0, 0)) == 116
  expect (seconds(116.6), meters(40.0)) == (2.915, 343.0)
}

test "a post listens for long enough to hear the far corner" {
  expect arrival_tick(spot_at(at(20, 14)), at(0, 0)) == 284
}

test "spots are spread evenly along a stretch" {
  expect spots_along(line(4, 2, 7, 6), 250)
    == [Spot { x: 47_500, y: 30_000 }, Spot { x: 62_500, y: 50_000 }]
}
