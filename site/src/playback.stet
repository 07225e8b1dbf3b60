// The thunder that's playing now, and how far it has got.
import storage
import ./grid { Point }
import ./speaker { Speaker }
import ./synth
import ./thunder { Trace }
import ./travel { ms_per_tick }

pub type Recording = strike(post: Int) | sketch(post: Int) | lesson(Int)

pub var recording: Recording? = none

// The time since the strike.
pub var ticks = 0.0

live mute = storage.slot("muted", false)
pub live is_muted = @mute.value

pub action play(chosen: Recording, trace: Trace, post: Point) {
  restart if running

  @recording = chosen
  @ticks = 0.0
  if not @is_muted { Speaker.play(synth.samples(trace), pan_toward_cloud(post)) }

  start = await Window.next_frame()
  end = F64(synth.duration(trace))
  while @ticks < end {
    now = await Window.next_frame()
    @ticks = (now - start) / F64(ms_per_tick)
  }

  // If the audio has been suspended, the rest would otherwise sound whenever that's resumed.
  Speaker.stop()
  @recording = none
}

pub fn stop() {
  play.stop()
  Speaker.stop()
  @recording = none
}

// A muted thunder still plays across the screen.
pub fn toggle_mute() {
  @mute.set(not @is_muted)
  if @is_muted { Speaker.stop() }
}

// A post on the left hears the cloud on its right.
fn pan_toward_cloud(post: Point) -> F64 { 0.4 - 0.8 * F64(post.x) / F64(grid.last_column) }
