// Turns a trace into sound. The trace is all that this knows, so what's heard is what's shown.
import math { tau }
import random
import ./thunder { Trace, clap_level }
import ./travel { ms_per_tick }

pub const sample_rate = 24_000
const samples_per_tick = sample_rate * ms_per_tick / 1000

// The sound goes on for this long after the last arrival, while it dies away.
const tail_ticks = 48

// Thunder is mixed from four noises, which swell as sound arrives. Each has no pitch much above its
// `cutoff` in hertz, and falls to about a third in `fade` seconds.
table Voice | cutoff: F64 | fade: F64 | gain: F64 | is_for_claps: Bool {
  roll      | 70.0        | 0.3       | 0.06      | false
  rumble    | 280.0       | 0.06      | 0.12      | false
  boom      | 130.0       | 0.12      | 0.13      | true
  crack     | 2200.0      | 0.03      | 0.15      | true
}

// How many ticks a trace's sound lasts, counting the silence while it's on its way.
pub fn duration(trace: Trace) -> Int {
  last = trace.levels.find_last_where(level => level > 0) else return 0
  last + 1 + tail_ticks
}

pub fn samples(trace: Trace) -> List<F32> {
  var mix = List.filled(duration(trace) * samples_per_tick, 0.0)
  for voice in Voice.all { add_voice(edit mix, voice, trace) }

  // This rounds off the loudest claps, so that they don't clip.
  mix.map(sample => F32(sample / (1.0 + sample * sample).sqrt()))
}

fn add_voice(edit mix: [F64], voice: Voice, trace: Trace) {
  decay = (-1.0 / (voice.fade * F64(sample_rate))).exp()
  var noise = Noise(voice), swell = 0.0
  for tick in 0..duration(trace) {
    arriving = loudness(voice, trace.levels.get(tick) else 0)
    if arriving == 0.0 and swell == 0.0 { continue }
    for i in tick * samples_per_tick..(tick + 1) * samples_per_tick {
      swell = max(arriving, swell * decay)
      mix[i] += swell * noise.next()
    }
  }
}

// Separate noises add up by their power, so their loudness goes by the square root of how many.
fn loudness(voice: Voice, level: Int) -> F64 {
  if voice.is_for_claps and level < clap_level { return 0.0 }
  voice.gain * (F64(level) / F64(clap_level)).sqrt()
}

// White noise that has passed through two simple low-pass filters.
type Noise { rng: random.Rng, smoothing: F64, first: F64 = 0.0, second: F64 = 0.0 }

fn Noise.new(voice: Voice) -> Noise {
  Noise {
    rng: random.new(Int(voice)),
    smoothing: 1.0 - (-tau * voice.cutoff / F64(sample_rate)).exp(),
  }
}

// It's scaled so that a typical sample is about 1, whatever the cutoff.
fn Noise.next(edit self) -> F64 {
  @first += (@rng.float() - 0.5 - @first) * @smoothing
  @second += (@first - @second) * @smoothing
  @second * (48.0 / @smoothing).sqrt()
}
