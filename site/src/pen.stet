// What a pointer or the keyboard does in the sky. A gesture changes nothing until it's let go, so
// one that's interrupted leaves no mark.
import ./double_press
import ./frame { Position }
import ./game
import ./sketching
import ./grid { Point }
import ./stretch { Stretch }

pub type Tool = pencil | eraser

pub type Input = down(PointerEvent) | move(PointerEvent) | up(PointerEvent) | key(KeyEvent)

// `start` is the grid point for `origin`, and `wiped` has the links that the eraser has passed
// over.
data Press {
  pointer: Int,
  origin: Position,
  start: Point,
  is_drag: Bool = false,
  wiped: List<Stretch> = [],
}

// These are in cells. A press is a click until it has moved by `least_drag`, and then never again.
const eraser_radius = 0.4
pub const least_drag = 0.5

pub var tool = Tool.pencil

// Where the last click left the pencil. The next click draws a line from there.
pub var anchor: Point? = none

var position: Position? = none
var press: Press? = none

// While this is true the pen takes no input and has no position, so nothing is previewed either.
var is_pinching = false

tested claim if @is_pinching { @position is none and @press is none }

// The pen is put away once the bolt has been seen.
live tool_in_hand = if game.current.has_flashed { none } else { some(@tool) }

// The grid point that's being pointed at.
pub live cursor = @position.map(here => snap(here))

// The line that letting go, or the next click, would draw.
pub live next_line = find_next_line()

// The links that letting go, or the next click, would erase.
pub live doomed = if @press is some(press) { press.wiped } else { under_eraser(@position) }

fn snap(here: Position) -> Point {
  if @press is some(press) {
    if here.distance_to(press.origin) < least_drag { return press.start }
    if press.start.is_in_cloud() { return here.nearest(grid.cloud_points) }
  }

  // A post's letter is above its point, and a click there mustn't use up another post.
  for post in game.current.posts {
    if here.is_on_letter_of(post.place) { return post.place }
  }

  here.nearest(grid.usable_points)
}

fn find_next_line() -> Stretch? {
  to = try @cursor
  from = if @press is some(press) and press.is_drag { press.start } else { try @anchor }
  if @tool_in_hand == :pencil and from.is_in_cloud() and to.is_in_cloud() {
    stretch.between(from, to)
  } else {
    none
  }
}

fn under_eraser(place: Position?) -> List<Stretch> {
  here = place else return []
  link = game.current.sketch.links.min_by(link => link.distance_to(here.x, here.y)) else return []
  if @tool_in_hand == :eraser and link.distance_to(here.x, here.y) <= eraser_radius {
    [link]
  } else {
    []
  }
}

// All that could make a move comes through here, so this is where accidents are ignored.
pub fn handle(input: Input) {
  // The second half of a double press doesn't take the focus either.
  if input is :down(event) and double_press.is_second_half(event) { return event.prevent_default() }
  if @is_pinching { return }
  match input {
    :down(event) => put_down(event)
    :move(event) => move(event)
    :up(event) => let_go(event)
    :key(event) => press_key(event)
  }
}

fn put_down(event: PointerEvent) {
  if @press is not none { return }
  if event.button != 0 { return abandon() }
  here = frame.position_of(event)
  @position = here
  @press = Press { pointer: event.id, origin: here, start: snap(here), wiped: under_eraser(here) }
}

fn move(event: PointerEvent) {
  if @press is some(press) and press.pointer != event.id { return }
  here = frame.position_of(event)
  if edit @press is some(press) and here.distance_to(press.origin) >= least_drag {
    press.is_drag = true
  }

  if @tool_in_hand == :eraser { wipe(@position else here, here) }
  @position = here
}

// A quick stroke is reported in long jumps, so this takes the links that it has jumped over, and
// also tries the places in between.
fn wipe(from: Position, to: Position) {
  var touched = game.current.sketch.links.filter(link => from.crosses(to, link))
  steps = 1 + (from.distance_to(to) / eraser_radius).to_int_clamped(0, 100)
  for step in 1..=steps {
    touched += under_eraser(from.toward(to, F64(step) / F64(steps)))
  }

  for link in touched {
    if edit @press is some(press) and not press.wiped.has(link) { press.wiped.push(link) }
  }
}

fn let_go(event: PointerEvent) {
  if @press?.pointer != event.id { return }
  move(event)
  if @press is some(press) and not press.is_drag {
    has_placed_post = click(press.start)
    if has_placed_post { double_press.note_post(event) }
  } else {
    if @next_line is some(line) { sketching.draw(line) }
    sketching.erase(@doomed)
    @anchor = none
  }

  @press = none
}

// Returns whether that placed a post.
fn click(point: Point) -> ignorable Bool {
  if not @doomed.is_empty() {
    sketching.erase(@doomed)
  } else if not point.is_in_cloud() {
    // A click outside the cloud ends a line, and mustn't use up a post as well.
    if @anchor is none { return game.listen_at(point) }
    @anchor = none
  } else if @tool_in_hand == :pencil {
    if @next_line is some(line) { sketching.draw(line) }
    @anchor = if @anchor == point { none } else { point }
  }

  false
}

// The arrow keys move the cursor, and Enter or Space clicks.
fn press_key(event: KeyEvent) {
  match event.key {
    "ArrowLeft" => step(-1, 0)
    "ArrowRight" => step(1, 0)
    "ArrowUp" => step(0, 1)
    "ArrowDown" => step(0, -1)
    "Enter" | " " => if @cursor is some(point) and not event.repeat { click(point) }
    else => return
  }

  event.prevent_default()
}

// Moves to the next usable point in a direction, which may be across the gap around the cloud.
fn step(across: Int, up: Int) {
  var point = @cursor else {
    @position = Position.of(grid.first_post_place)
    return
  }

  loop {
    point = grid.point_at(point.x + across, point.y + up) else return
    if grid.usable_points.has(point) { break }
  }

  @position = Position.of(point)
}

// A drag keeps its cursor, even off the sky.
pub fn put_cursor_away() {
  if @press is none { @position = none }
}

// For a button that goes once it's pressed. The keyboard goes on in the sky, with no cursor, so
// that a second Enter places no post.
pub fn return_to_sky() {
  abandon()
  put_cursor_away()
  Window.focus("sky")
}

pub fn begin_pinch() {
  @is_pinching = true
  @press = none
  @position = none
}

pub fn end_pinch() { @is_pinching = false }

// Drops any press that's under way, and any line that a click has begun.
pub fn abandon() {
  @press = none
  @anchor = none
}

pub fn choose(chosen: Tool) {
  abandon()
  @tool = chosen
}
