import codec
import sha256
import ./shapes { line }

test "a storm's name reads back" (storm: Storm) { expect named(storm.name()) == storm }

test "a name that isn't a storm's is refused" {
  expect named(each("", "spark", "spark-", "spark-0", "spark-10000", "spark--3", "drizzle-4"))
    is none
}

test "a bolt runs from the top of the cloud to the ground, with its level's forks" (storm: Storm) {
  expect_its_levels_shape(storm)
}

fn expect_its_levels_shape(storm: Storm) {
  bolt = storm.bolt()
  expect bolt.root.y == 11 and bolt.stretches[storm.level.trunk - 1].to.y == 0
  expect bolt.stretches.all(part => part.from.y > 0)
  expect bolt.stretches.size == storm.level.stretch_count()

  starts = Set.of(bolt.stretches.map(part => part.from))
  expect bolt.stretches.size - starts.size == storm.level.branches.size
}

test "storms differ from one another" {
  level = each(Level.all)
  bolts = Set.of(List.filled_by(50, i => Storm { level, number: i + 1 }.bolt().stretches))
  expect bolts.size >= 48
}

test "every storm that can be named has a bolt of its level's shape" {
  set_time_limit(120s)
  level = each(Level.all)
  for number in 1..=last_number { expect_its_levels_shape(Storm { level, number }) }
}

// People have shared links to these bolts. If one of the next two tests fails, put back the bolts,
// and don't change the test. A new way of growing them needs new names for its storms.

fn stretches_of(name: Str) -> List<Stretch> {
  (named(name) else panic("{name} is no longer a storm's name")).bolt().stretches
}

test "the first storm of each level keeps its bolt" {
  expect stretches_of("spark-1")
    == [line(11, 11, 8, 8), line(8, 8, 9, 3), line(9, 3, 8, 0), line(9, 3, 6, 0)]
  expect stretches_of("squall-1") == [
    line(8, 11, 7, 8), line(7, 8, 9, 7), line(9, 7, 7, 5), line(7, 5, 9, 4), line(9, 4, 8, 0),
    line(9, 4, 11, 1), line(11, 1, 14, 0), line(7, 5, 7, 2),
  ]
  expect stretches_of("tempest-1") == [
    line(10, 11, 12, 10), line(12, 10, 10, 8), line(10, 8, 10, 6), line(10, 6, 12, 5),
    line(12, 5, 10, 3), line(10, 3, 12, 0), line(12, 10, 14, 7), line(14, 7, 14, 5),
    line(14, 5, 16, 5), line(10, 8, 8, 8), line(8, 8, 7, 5), line(12, 5, 12, 3), line(12, 3, 14, 0),
  ]
  expect stretches_of("supercell-1") == [
    line(7, 11, 10, 9), line(10, 9, 7, 6), line(7, 6, 9, 5), line(9, 5, 9, 3), line(9, 3, 8, 1),
    line(8, 1, 6, 0), line(9, 3, 11, 1), line(11, 1, 13, 1), line(13, 1, 15, 0), line(7, 6, 7, 4),
    line(7, 4, 5, 3), line(10, 9, 11, 7), line(11, 7, 11, 4),
  ]
}

// A digest of all the bolts of a level. It goes by their names, since those are what a link holds.
fn digest_of(level: Str) -> Text {
  var hash = sha256.Sha256()
  for number in 1..=9999 {
    for part in stretches_of("{level}-{number}") {
      hash.add("{part.from.x},{part.from.y}-{part.to.x},{part.to.y} ")
    }

    hash.add("\n")
  }

  codec.hex(hash.digest()[..8])
}

test "every link that could have been shared keeps its bolt" {
  set_time_limit(300s)
  (level, digest) = each(
    ("spark", "c2c3d26414465a28"),
    ("squall", "4a9f6bc2cb3c4613"),
    ("tempest", "1415de11ab998a04"),
    ("supercell", "e30240c01c12df9d"),
  )
  expect digest_of(level) == digest
}
