import ./shapes { at, line }

fn zigzag() -> Bolt {
  var bolt = Bolt(at(10, 11))
  expect bolt.grow(line(10, 11, 8, 7)) and bolt.grow(line(8, 7, 12, 3))
  bolt
}

test "a bolt grows from its tip, and forks at a kink" {
  var bolt = zigzag()
  expect bolt.grow(line(12, 3, 11, 0)) and bolt.grow(line(8, 7, 5, 5))
  expect bolt.stretches.size == 4
}

test "a bolt refuses a stretch that's loose, leaves the cloud, or runs into it" {
  var bolt = zigzag()
  expect not bolt.grow(line(5, 5, 5, 1))
  expect not bolt.grow(line(12, 3, 17, 1))
  expect not bolt.grow(line(12, 3, 10, 11))
  expect not bolt.grow(line(12, 3, 9, 9))
  expect not bolt.grow(line(12, 3, 8, 10))
  expect not bolt.grow(line(12, 3, 10, 5))
  expect bolt == zigzag()
}
