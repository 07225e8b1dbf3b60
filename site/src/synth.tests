import ./figure { Figure }
import ./shapes { at, line }
import ./storm { Storm }
import ./thunder { hear }

// The root mean square of the samples in these ticks, at 600 samples to a tick.
fn volume(sound: [F32], from: Int, to: Int) -> F64 {
  part = sound[from * 600..to * 600]
  (math.sum_of(part, sample => F64(sample) * F64(sample)) / F64(part.size)).sqrt()
}

test "the sound is silent until the trace begins, never clips, and dies away" {
  storm = Storm { level: each(:spark, :tempest), number: each(1..4) }
  trace = hear(Figure.of(storm.bolt().stretches), each(at(2, 0), at(20, 14)))
  sound = samples(trace)
  first = trace.levels.find_where(level => level > 0) else panic("a bolt makes a sound")
  expect sound.find_where(sample => sample != 0.0) == first * 600
  expect sound.all(sample => sample.abs() < 1.0)
  expect volume(sound, duration(trace) - 1, duration(trace)) < 0.005
}

test "the sound cracks at the trace's claps, and rumbles between them" {
  // The claps are at ticks 116 and 163.
  sound = samples(hear(Figure.of([line(10, 5, 14, 5)]), at(0, 5)))
  rumble = volume(sound, 140, 163)
  expect 0.03 < rumble < 0.08
  expect volume(sound, 116, 117) > 3.0 * rumble and volume(sound, 163, 164) > 3.0 * rumble
  expect volume(sound, 162, 163) < 2.0 * rumble
}

// How jagged the wave is, from one sample up to another. A crack is far sharper than any rumble.
fn sharpness(sound: [F32], from: Int, to: Int) -> F64 {
  var total = 0.0
  for i in from..to {
    bend = F64(sound[i]) - 2.0 * F64(sound[i - 1]) + F64(sound[i - 2])
    total += bend * bend
  }

  (total / F64(to - from)).sqrt()
}

fn is_cracking(sound: [F32], tick: Int) -> Bool {
  sharpness(sound, tick * 600, (tick + 1) * 600) > 0.06
}

test "a forked bolt's sound cracks at every clap, and only rumbles between them" {
  set_time_limit(120s)
  storm = Storm { level: each(:spark, :squall, :tempest, :supercell), number: each(1..=3) }
  trace = hear(Figure.of(storm.bolt().stretches), each(at(2, 0), at(10, 13), at(20, 14)))
  sound = samples(trace)
  for tick in 3..min(duration(trace), 290) {
    // A crack takes two ticks to die away.
    is_after_lull = trace.levels[tick - 2..tick].all(level => level < 80)
    if trace.levels[tick] >= 80 {
      expect is_cracking(sound, tick)
    } else if is_after_lull {
      expect not is_cracking(sound, tick)
    }

    // Whatever arrives is heard, and more of it is louder.
    expect volume(sound, tick, tick + 1) >= 0.005 * F64(trace.levels[tick]).sqrt()
  }
}

test "each kink cracks when sound that left it at 343 m/s would arrive" {
  bolt = Storm { level: each(:squall, :tempest), number: 1 }.bolt()
  post = each(at(1, 0), at(19, 6))
  sound = samples(hear(Figure.of(bolt.stretches), post))
  for kink in [bolt.root] + bolt.stretches.map(part => part.to) {
    seconds = 100.0 * F64(kink.x - post.x).hypot(F64(kink.y - post.y)) / 343.0
    expect is_cracking(sound, (seconds * F64(sample_rate)).to_int_clamped() / 600)
  }
}

test "each of a forked bolt's claps starts on the very sample that its tick does" {
  set_time_limit(120s)
  trace = hear(Figure.of(Storm { level: :tempest, number: 1 }.bolt().stretches), at(1, 0))
  sound = samples(trace)
  expect trace.claps().size >= 10
  for clap in trace.claps() {
    // With this clap's first tick hushed to a rumble, the sound should differ from just there.
    var hushed = copy trace
    hushed.levels[clap.first] = 1
    other = samples(hushed)
    start = clap.first * 600
    expect other[..start] == sound[..start] and other[start] != sound[start]
  }
}

test "a sketch in two parts falls quiet between them" {
  // One is heard from 400 m to 600 m, in ticks 46 to 69, and the other from 1,400 m, in tick 163.
  sound = samples(hear(Figure.of([line(4, 5, 6, 5), line(14, 5, 16, 5)]), at(0, 5)))
  expect volume(sound, 130, 163) < 0.001 and is_cracking(sound, 163)
}

test "a broadside clap is louder than the crack of a tip" {
  broadside = samples(hear(Figure.of([line(10, 4, 10, 6)]), at(0, 5)))
  end_on = samples(hear(Figure.of([line(10, 5, 12, 5)]), at(0, 5)))
  expect volume(broadside, 116, 118) > 1.3 * volume(end_on, 116, 118)
}

test "an empty trace has no sound" { expect samples(hear(Figure(), at(0, 0))).is_empty() }
