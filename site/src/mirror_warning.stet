// The line and the note that warn of posts in one line.
import ./frame
import ./game
import ./grid
import ./pen

live foreseen = pen.cursor.map(place => game.current.mirror_line_with(place)) else none

pub view MirrorLine() {
  if (@foreseen else game.current.mirror_line()) is some(line) {
    // The posts may be next to each other, so this goes far past both, and is cut off at the
    // ground.
    (across, up) = (line.across() * grid.last_column, line.up() * grid.last_column)
    <svg width={frame.width} height={frame.ground}>
      <line
        class="mirror-line"
        x1={frame.x(line.from.x - across)}
        y1={frame.y(line.from.y - up)}
        x2={frame.x(line.from.x + across)}
        y2={frame.y(line.from.y + up)}
      />
    </svg>
  }
}

pub view MirrorNote() {
  if game.current.mirror_line() is not none {
    <p class="mirror-note" role="alert">
      <svg viewBox="0 0 42 10" aria-hidden="true"><path d="M0 5H42"/></svg>
      "Your posts are in line, so a point and its mirror image sound the same."
    </p>
  }
}
