// The picture that the game is played on.
import ./arcs { Arcs }
import ./double_press
import ./drawing { PenPreview, Sketch }
import ./fingers
import ./flash { Lightning }
import ./frame
import ./game
import ./grid { Point }
import ./mirror_warning { MirrorLine }
import ./pen
import ./posts { Mast }
import ./round
import ./scenery { Scenery }
import ./storm { Level }
import ./wavefront { Wavefront }

// What a screen reader says as the cursor moves.
live whereabouts = pen.cursor.map(point => describe(point)) else ""

fn describe(point: Point) -> Text {
  place = "Column {point.x}, row {point.y}"
  if not point.is_in_cloud() { return "{place}, outside the cloud" }
  arcs = round.posts_agreeing_on(point, game.current.posts)
  "{place}, on the arcs of {arcs.with_noun("post", "posts")}"
}

pub view Sky() {
  <div class="stage">
    <Scenery/>
    <svg
      id="sky"
      viewBox="0 0 {frame.width} {frame.height}"
      role="application"
      aria-label="The sky. The arrow keys move the cursor, and Enter places a post or draws."
      tabindex="0"
      on.mount={
        double_press.watch_buttons()
        fingers.watch()
      }
      on.keydown={pen.handle(:key(event))}
      on.pointerdown={pen.handle(:down(event))}
      on.pointermove={pen.handle(:move(event))}
      on.pointerup={pen.handle(:up(event))}
      on.pointercancel={pen.abandon()}
      on.pointerleave={pen.put_cursor_away()}
      on.contextmenu.prevent={pen.abandon()}
    >
      <Grid/>
      if game.current.posts.is_empty() and not game.current.has_flashed { <Invitation/> }
      <MirrorLine/>
      <g class.faded={game.current.has_flashed}><Arcs/></g>
      <Sketch/>
      <g id="posts">
        for i, post in game.current.posts key i { <Mast place={post.place} index={i}/> }
      </g>
      <PenPreview/>
    </svg>
    if game.current.revealed_bolt() is some(bolt) { <Lightning bolt={bolt}/> }
    <Wavefront/>
    <p id="whereabouts" class="sr-only" aria-live="polite">{@whereabouts}</p>
  </div>
}

view Invitation() {
  <g class="invitation" transform={frame.move_to(grid.first_post_place)}>
    <circle r="7"/>
    <circle class="pulse" r="16"/>
    <text y="-52">"Place a"</text>
    <text y="-26">"post here"</text>
  </g>
}

view Grid() {
  <path class="cloud-points" d={frame.dots(grid.cloud_points)}/>
  if game.current.posts_left() > 0 {
    <path
      class="post-points"
      d={frame.dots(grid.all_points.filter(point => point.is_clear_of_cloud()))}
    />
  }
  <g class="scale">
    <path d="M{frame.x(0)} 633 v6 H{frame.x(1)} v-6"/>
    <text x={frame.x(1) + 10.0} y="642">"{grid.meters_per_cell} m"</text>
    <text class="clue" x={frame.x(grid.last_column)} y="642">{clue(game.current.storm.level)}</text>
  </g>
}

fn clue(level: Level) -> Text {
  forks = level.branches.size.with_noun("fork", "forks")
  "{level.stretch_count()} stretches and {forks}, from top to ground"
}
