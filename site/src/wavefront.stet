// While thunder plays, a ring spreads from the post. What it hears now came from that ring.
import ./chart
import ./figure { Figure }
import ./frame
import ./game
import ./grid { Point }
import ./playback
import ./thunder { Trace }
import ./traces

// This changes on every frame, so it's a picture of its own, and the rest needn't be repainted.
pub view Wavefront() {
  <svg class="wavefront" viewBox="0 0 {frame.width} {frame.height}" aria-hidden="true">
    for i, post in game.current.posts key i {
      <g class="post-{i}">
        if playback.recording == :strike(i) {
          <Ring post={post.place} trace={post.trace}/>
          if game.current.revealed_bolt() is some(bolt) {
            <Sounding figure={bolt} post={post.place}/>
          }
        }
        if playback.recording == :sketch(i) {
          <Ring post={post.place} trace={game.own_traces[i]}/>
          <Sounding figure={game.current.sketch} post={post.place}/>
        }
        if traces.probe is some(probe) and probe.post == i {
          <circle
            class="probe"
            transform={frame.move_to(post.place)}
            r={frame.distance(probe.ticks)}
          />
        }
      </g>
    }
  </svg>
}

// The ring swells with the sound that's arriving.
pub view Ring(post: Point, trace: Trace) {
  live level = trace.levels.get(playback.ticks.to_int_clamped()) else 0

  <circle
    class="ring"
    transform={frame.move_to(post)}
    r={frame.distance(playback.ticks)}
    stroke-width={1.5 + F64(chart.height(@level)) / 14.0}
  />
}

// Lights up the parts of a figure that the ring is passing.
pub view Sounding(figure: Figure, post: Point) {
  <mask
    id="on-ring"
    maskUnits="userSpaceOnUse"
    x="0"
    y="0"
    width={frame.width}
    height={frame.height}
  >
    <circle class="band" transform={frame.move_to(post)} r={frame.distance(playback.ticks)}/>
  </mask>
  <g class="sounding">
    <path class="core" mask="url(#on-ring)" d={frame.path(figure.links)}/>
  </g>
}
