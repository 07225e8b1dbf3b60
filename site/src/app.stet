// The Shape of Thunder: redraw a hidden lightning bolt from what a few listening posts hear.
import icons { Icon }
import ./game
import ./playback
import ./sky { Sky }
import ./speaker { Speaker, WebAudio }
import ./traces { TraceCard }

with Speaker = WebAudio {}

view Page() {
  <div class="page dark">
    <header>
      <h1>"The Shape of " <em>"Thunder"</em></h1>
      <button
        class="ghost icon"
        aria-label="Mute"
        aria-pressed={playback.is_muted}
        on.click={playback.toggle_mute()}
      >
        <Icon name={if playback.is_muted { icons.volume_x } else { icons.volume_2 }}/>
      </button>
    </header>
    <main>
      <div class="board"><Sky/></div>
      <div class="panel">
        for i, post in game.current.posts key i { <TraceCard post={post} index={i}/> }
      </div>
    </main>
  </div>
}
