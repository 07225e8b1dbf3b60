import icons { Icon }
import ./grid { Point }
import ./playback { Recording }
import ./thunder { Trace }

// Plays a trace as `post` hears it, or stops it if it's playing.
pub view PlayButton(recording: Recording, trace: Trace, post: Point, children: view(), ...button) {
  live is_playing = playback.recording == recording

  <button
    class="small"
    aria-pressed={@is_playing}
    on.click={if @is_playing { playback.stop() } else { playback.play(recording, trace, post) }}
    ...
  >
    <Icon name={if @is_playing { icons.square } else { icons.play }}/>children()
  </button>
}
