// The player's sketch, and what the pen is about to do.
import ./frame
import ./game
import ./grid { Point }
import ./pen
import ./posts { Mast }

pub view Sketch() {
  <path
    class="sketch"
    class.broad={game.current.has_flashed}
    d={frame.path(game.current.sketch.links)}
  />
  <path class="sketch-kinks" d={frame.dots(game.current.sketch.kinks())}/>
}

pub view PenPreview() {
  <path class="doomed" d={frame.path(pen.doomed)}/>
  if pen.next_line is some(line) { <path class="next-line" d={frame.path([line])}/> }
  if pen.anchor is some(point) {
    <circle class="anchor" transform={frame.move_to(point)} r="7"/>
  }
  if pen.cursor is some(point) { <Cursor point={point}/> }
}

view Cursor(point: Point) {
  if game.current.can_place(point) and pen.anchor is none {
    <g class="unplaced"><Mast place={point} index={game.current.posts.size}/></g>
  } else {
    <circle
      class="cursor"
      class.idle={not point.is_in_cloud()}
      transform={frame.move_to(point)}
      r="11"
    />
  }
}
