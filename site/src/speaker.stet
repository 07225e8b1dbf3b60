// The way out to the browser's audio. It's a port so that tests can hear what's played.
import browser
import ./synth

pub port Speaker {
  // Stops what's playing, and plays these. `pan` runs from -1 on the left to 1 on the right.
  play(samples: [F32], pan: F64)
  stop()
}

pub data WebAudio {}

pub WebAudio is Speaker {
  fn play(self, samples: [F32], pan: F64) { start_sound(samples, pan) }
  fn stop(self) { stop_sound() }
}

// A browser allows sound only after a click or a key press, so this is made for the first thunder.
var audio: AudioContext? = none
var sounding: AudioBufferSourceNode? = none

fn start_sound(samples: [F32], pan: F64) {
  stop_sound()
  if @audio is none and window.supports("AudioContext") { @audio = AudioContext() }
  context = @audio else return
  if samples.is_empty() { return }
  if context.state != :running { wake(context) }

  buffer = AudioBuffer(length: samples.size, sample_rate: synth.sample_rate)
  buffer.copy_to_channel(samples, 0)
  source = AudioBufferSourceNode(context, buffer: buffer)
  panner = StereoPannerNode(context, pan: pan)
  source.connect(panner)
  panner.connect(context.destination)
  source.start()
  @sounding = source
}

// A phone suspends a page's audio for a call, or while the page is in the background.
action wake(context: AudioContext) {
  overlap if running

  await context.resume() catch e { Log.line("the audio wouldn't resume: {e}") }
}

fn stop_sound() {
  if @sounding is some(source) { source.stop() }
  @sounding = none
}
