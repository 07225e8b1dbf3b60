test "a storm's name reads back" (storm: Storm) { expect named(storm.name()) == storm }

test "a name that isn't a storm's is refused" {
  expect named(each("", "spark", "spark-", "spark-0", "spark-10000", "spark--3", "drizzle-4"))
    is none
}

test "a bolt runs from the top of the cloud to the ground, with its level's forks" (storm: Storm) {
  bolt = storm.bolt()
  expect bolt.root.y == 11 and bolt.stretches[storm.level.trunk - 1].to.y == 0
  expect bolt.stretches.all(part => part.from.y > 0)
  expect bolt.stretches.size == storm.level.stretch_count()

  starts = Set.of(bolt.stretches.map(part => part.from))
  expect bolt.stretches.size - starts.size == storm.level.branches.size
}

test "storms differ from one another" {
  level = each(Level.all)
  bolts = Set.of(List.filled_by(50, i => Storm { level, number: i + 1 }.bolt().stretches))
  expect bolts.size >= 48
}

test "every storm that can be named has a bolt" {
  set_time_limit(120s)
  level = each(Level.all)
  for number in 1..=last_number {
    expect Storm { level, number }.bolt().stretches.size == level.stretch_count()
  }
}
