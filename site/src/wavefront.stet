// While thunder plays, a ring spreads from the post. What it hears now came from that ring.
import ./chart
import ./frame
import ./game
import ./playback

// This changes on every frame, so it's a picture of its own, and the rest needn't be repainted.
pub view Wavefront() {
  <svg viewBox="0 0 {frame.width} {frame.height}" aria-hidden="true">
    if playback.recording is some(:strike(index)) { <Ring index={index} ticks={playback.ticks}/> }
  </svg>
}

// The ring swells with the sound that's arriving.
view Ring(index: Int, ticks: F64) {
  post = game.current.posts.get(index) else return

  <circle
    class="ring post-{index}"
    cx={frame.x(post.place.x)}
    cy={frame.y(post.place.y)}
    r={frame.distance(ticks)}
    stroke-width={
      1.5 + F64(chart.height(post.trace.levels.get(ticks.to_int_clamped()) else 0)) / 14.0
    }
  />
}
