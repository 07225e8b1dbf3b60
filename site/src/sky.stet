// The picture that the game is played on.
import ./arcs { Arcs }
import ./drawing { PenPreview, Sketch }
import ./frame
import ./game
import ./grid
import ./pen
import ./posts { Mast }
import ./scenery { Scenery }
import ./wavefront { Wavefront }

pub view Sky() {
  <div class="stage">
    <Scenery/>
    <svg
      id="sky"
      viewBox="0 0 {frame.width} {frame.height}"
      role="application"
      aria-label="The sky"
      on.pointerdown={pen.put_down(event)}
      on.pointermove={pen.move(event)}
      on.pointerup={pen.let_go(event)}
      on.pointercancel={pen.lift()}
      on.pointerleave={pen.leave()}
      on.contextmenu.prevent={pen.lift()}
    >
      <Grid/>
      <Arcs/>
      <Sketch/>
      <g id="posts">
        for i, post in game.current.posts key i { <Mast place={post.place} index={i}/> }
      </g>
      <PenPreview/>
    </svg>
    <Wavefront/>
  </div>
}

view Grid() {
  <path class="cloud-points" d={frame.dots(grid.cloud_points)}/>
  if game.current.posts_left() > 0 {
    <path
      class="post-points"
      d={frame.dots(grid.all_points.filter(point => point.is_clear_of_cloud()))}
    />
  }
  <g class="scale">
    <path d="M{frame.x(4)} 630 v6 H{frame.x(5)} v-6"/>
    <text x={frame.x(5) + 10.0} y="639">"{grid.meters_per_cell} m"</text>
  </g>
}
