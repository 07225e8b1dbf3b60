// The picture that the game is played on.
import ./arcs { Arcs }
import ./frame
import ./game
import ./grid
import ./posts { Mast }
import ./scenery { Scenery }
import ./wavefront { Wavefront }

pub view Sky() {
  <div class="stage">
    <Scenery/>
    <svg
      id="sky"
      viewBox="0 0 {frame.width} {frame.height}"
      role="application"
      aria-label="The sky"
      on.click={game.listen_at(frame.position_of(event).nearest(grid.usable_points))}
    >
      <Grid/>
      <Arcs/>
      for i, post in game.current.posts key i { <Mast place={post.place} index={i}/> }
    </svg>
    <Wavefront/>
  </div>
}

view Grid() {
  <path class="cloud-points" d={dots(grid.cloud_points)}/>
  if game.current.posts_left() > 0 {
    <path class="post-points" d={dots(grid.all_points.filter(point => point.is_clear_of_cloud()))}/>
  }
  <g class="scale">
    <path d="M{frame.x(4)} 630 v6 H{frame.x(5)} v-6"/>
    <text x={frame.x(5) + 10.0} y="639">"{grid.meters_per_cell} m"</text>
  </g>
}

// A line that has no length is drawn as a dot, because of its round ends.
fn dots(points: [grid.Point]) -> Text {
  points.map(point => "M{frame.x(point.x)} {frame.y(point.y)}h0").join("")
}
