import ./figure { Figure }
import ./shapes { at, line }
import ./storm { Storm }
import ./thunder { hear }

// The root mean square of the samples in these ticks, at 600 samples to a tick.
fn volume(sound: [F32], from: Int, to: Int) -> F64 {
  part = sound[from * 600..to * 600]
  (math.sum_of(part, sample => F64(sample) * F64(sample)) / F64(part.size)).sqrt()
}

test "the sound is silent until the trace begins, never clips, and dies away" {
  storm = Storm { level: each(:spark, :tempest), number: each(1..4) }
  trace = hear(Figure.of(storm.bolt().stretches), each(at(2, 0), at(20, 14)))
  sound = samples(trace)
  first = trace.levels.find_where(level => level > 0) else panic("a bolt makes a sound")
  expect sound.find_where(sample => sample != 0.0) == first * 600
  expect sound.all(sample => sample.abs() < 1.0)
  expect volume(sound, duration(trace) - 1, duration(trace)) < 0.005
}

test "the sound cracks at the trace's claps, and rumbles between them" {
  // The claps are at ticks 116 and 163.
  sound = samples(hear(Figure.of([line(10, 5, 14, 5)]), at(0, 5)))
  rumble = volume(sound, 140, 163)
  expect 0.03 < rumble < 0.08
  expect volume(sound, 116, 117) > 3.0 * rumble and volume(sound, 163, 164) > 3.0 * rumble
  expect volume(sound, 162, 163) < 2.0 * rumble
}

test "a broadside clap is louder than the crack of a tip" {
  broadside = samples(hear(Figure.of([line(10, 4, 10, 6)]), at(0, 5)))
  end_on = samples(hear(Figure.of([line(10, 5, 12, 5)]), at(0, 5)))
  expect volume(broadside, 116, 118) > 1.3 * volume(end_on, 116, 118)
}

test "an empty trace has no sound" { expect samples(hear(Figure(), at(0, 0))).is_empty() }
