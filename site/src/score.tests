import ./shapes { line }
import ./storm { Storm }

fn score_of(sketch: [Stretch], bolt: [Stretch]) -> Score { of(Figure.of(sketch), Figure.of(bolt)) }

test "a line that's 100 m to one side gets a third of the credit each way, and at 200 m it gets none" {
  bolt = [line(10, 0, 10, 8)]
  expect score_of([line(11, 0, 11, 8)], bolt) == Score { found: 33, on_target: 33 }
  expect score_of([line(11, 0, 11, 8)], bolt).points() == 10
  expect score_of([line(12, 0, 12, 8)], bolt).points() == 0
}

test "half of a bolt is all on target, but leaves the rest unfound" {
  // 400 m is found, and the next 150 m earns just under half, out of 800 m.
  expect score_of([line(10, 0, 10, 4)], [line(10, 0, 10, 8)]) == Score { found: 58, on_target: 100 }
}

test "an empty sketch scores nothing" {
  expect score_of([], [line(10, 0, 10, 8)]) == Score { found: 0, on_target: 0 }
}

test "the bolt itself scores 100, and one stretch fewer or one line more doesn't" (
  storm: Storm,
  extra: Stretch,
) {
  bolt = storm.bolt().stretches
  expect score_of(bolt.reversed(), bolt).points() == 100
  expect score_of(bolt[1..], bolt).points() < 100

  is_same = Figure.of(bolt + [extra]) == Figure.of(bolt)
  expect (score_of(bolt + [extra], bolt).points() == 100) == is_same
}

test "scribbling over the whole cloud scores under 40" {
  scribble = List.filled_by(13, i => line(4 + i, 0, 4 + i, 11))
  storm = Storm { level: each(:spark, :tempest), number: each(1..40) }
  expect score_of(scribble, storm.bolt().stretches).points() < 40
}
