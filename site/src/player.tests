// What page tests do to the page, and what they read back from it.
//
// A test presses the sky in cells, across and up. It uses `click_at` or `drag_line` if it can,
// `swipe` for any other path or for a finger, and `touch` and `slide` for several fingers at once.
// Only a test of where things are in the window needs a `Pixel`, and `press_pixel`.
import test_tabs { BrowserTab, css, open_blank_tab, wait }
import ./grid

pub const sky = css("#sky")

pub type Pointer = mouse | finger

// A test that doesn't care about the window's size or the pointer just uses `open_tab`.
pub fn open_window(address: Str, width: Int, height: Int, pointer: Pointer) -> BrowserTab {
  tab = open_blank_tab()
  if pointer == :finger { tab.add_touch_screen() }
  tab.resize(width, height)
  tab.visit(address)
  tab
}

// Waits long enough that the next press can't be the second half of a double one.
pub fn pause() { wait(500ms) }

// Places in the sky

// This is in cells across and up, and needn't be a grid point.
pub data Place { x: F64, y: F64 }

pub fn Place.new(x: Int, y: Int) -> Place { Place { x: F64(x), y: F64(y) } }

pub fn Place.moved(self, right: F64, up: F64) -> Place { Place { x: @x + right, y: @y + up } }

// This is the tests' own arithmetic for the sky's picture. It's kept apart from frame.stet's, so
// that it checks that.
const picture = (880.0, 660.0)
const origin = (40.0, 610.0)
const cell = 40.0

fn Place.in_picture(self) -> (F64, F64) { (origin.0 + cell * @x, origin.1 - cell * @y) }

pub fn Place.from_picture(x: F64, y: F64) -> Place {
  Place { x: (x - origin.0) / cell, y: (origin.1 - y) / cell }
}

// Pressing the sky

fn move_mouse(tab: BrowserTab, place: Place) {
  (across, down) = place.in_picture()
  tab.point_at(sky, across, down)
}

pub fn touch(tab: BrowserTab, place: Place, finger: Int = 1) {
  (across, down) = place.in_picture()
  tab.finger_down(sky, across, down, finger: finger)
}

pub fn slide(tab: BrowserTab, place: Place, finger: Int = 1) {
  (across, down) = place.in_picture()
  tab.finger_move(sky, across, down, finger: finger)
}

// Presses at the first place, moves through any others, and lets go.
pub fn swipe(tab: BrowserTab, way: [Place], pointer: Pointer = :mouse) {
  match pointer {
    :mouse => {
      move_mouse(tab, way[0])
      tab.pointer_down()
      for place in way[1..] { move_mouse(tab, place) }
      tab.pointer_up()
    }
    :finger => {
      touch(tab, way[0])
      for place in way[1..] { slide(tab, place) }
      tab.finger_up()
    }
  }
}

pub fn point_to(tab: BrowserTab, x: Int, y: Int) { move_mouse(tab, Place(x, y)) }

pub fn click_at(tab: BrowserTab, x: Int, y: Int) { swipe(tab, [Place(x, y)]) }

pub fn drag_line(tab: BrowserTab, x1: Int, y1: Int, x2: Int, y2: Int) {
  swipe(tab, [Place(x1, y1), Place(x2, y2)])
}

// Pressing the window

// A place in the window. It stays put when the page moves under it.
pub data Pixel { x: F64, y: F64 }

// `across` and `down` are fractions of the target's size.
pub fn pixel_on(tab: BrowserTab, target: Str, across: F64 = 0.5, down: F64 = 0.5) -> Pixel {
  box = tab.bounding_box(target)
  Pixel { x: box.x + box.width * across, y: box.y + box.height * down }
}

// Where a grid point is now.
pub fn pixel_at(tab: BrowserTab, x: Int, y: Int) -> Pixel {
  (across, down) = Place(x, y).in_picture()
  pixel_on(tab, sky, across / picture.0, down / picture.1)
}

// Clicks or taps whatever is there.
pub fn press_pixel(tab: BrowserTab, pixel: Pixel, pointer: Pointer) {
  surface = css(if is_dialog_open(tab) { "dialog[open]" } else { "html" })
  corner = tab.bounding_box(surface)
  match pointer {
    :mouse => {
      tab.point_at(surface, pixel.x - corner.x, pixel.y - corner.y)
      tab.pointer_down()
      tab.pointer_up()
    }
    :finger => {
      tab.finger_down(surface, pixel.x - corner.x, pixel.y - corner.y)
      tab.finger_up()
    }
  }
}

// Playing

pub fn place_three_posts(tab: BrowserTab) {
  click_at(tab, 1, 0)
  click_at(tab, 19, 0)
  click_at(tab, 14, 13)
}

pub fn select_all_arcs(tab: BrowserTab, letters: [Str]) {
  for letter in letters { tab.click("All arcs of post {letter}") }
}

// Draws the bolt of the storm "spark-1".
pub fn draw_first_spark(tab: BrowserTab) {
  drag_line(tab, 11, 11, 8, 8)
  drag_line(tab, 8, 0, 9, 3)
  drag_line(tab, 9, 3, 6, 0)
  drag_line(tab, 8, 8, 9, 3)
}

// Draws the bolt of the storm "spark-2".
pub fn draw_second_spark(tab: BrowserTab) {
  drag_line(tab, 7, 11, 4, 7)
  drag_line(tab, 4, 7, 7, 4)
  drag_line(tab, 7, 4, 8, 0)
  drag_line(tab, 4, 7, 7, 6)
}

// One stretch of each bolt of chase 1. They score 29, 16, 10 and 15.
const short_lines = [(11, 11, 8, 8), (8, 11, 7, 8), (10, 11, 12, 10), (7, 11, 10, 9)]

// The first stage is spark-1, so this suits that single storm too.
pub fn flash_short_line(tab: BrowserTab, stage: Int = 1) {
  (x1, y1, x2, y2) = short_lines[stage - 1]
  drag_line(tab, x1, y1, x2, y2)
  tab.click("See the flash")
}

// It's pressed by keyboard, since a click so soon after See the flash is taken for a double click.
pub fn next_storm(tab: BrowserTab) {
  tab.press_in("Next storm", "enter")
  pause()
}

// Plays one storm of chase 1 with one post and its short line, and goes on to any next one.
pub fn play_stage(tab: BrowserTab, stage: Int) {
  click_at(tab, 1, 4)
  flash_short_line(tab, stage)
  if stage < 4 { next_storm(tab) }
}

// Reading the page

// The grid points that the posts stand on. Their letters have to run from A onward.
pub fn post_places(tab: BrowserTab) -> List<(Int, Int)> {
  masts = "#posts .mast"
  letters = tab.texts(css(masts))
  List.filled_by(letters.size, i => {
    expect letters[i] == ["A", "B", "C"][i]
    shift = tab.attribute(css("{masts}.post-{i}"), "transform")
    point = grid.all_points.first_where(point => {
      (across, down) = Place(point.x, point.y).in_picture()
      shift == "translate({across} {down})"
    }) else panic("a post is off the grid")

    (Int(point.x), Int(point.y))
  })
}

// The sketch's SVG path, whose numbers are those of `Place.in_picture`.
pub fn sketch(tab: BrowserTab) -> Text { tab.attribute(css(".sketch"), "d") else "" }

// All that presses have left in the sky: the posts, the sketch, and whether a line is begun.
pub type Marks = (List<(Int, Int)>, Text, Bool)

pub fn marks(tab: BrowserTab) -> Marks {
  (post_places(tab), sketch(tab), tab.count(css(".anchor")) > 0)
}

pub fn glows_at(tab: BrowserTab, x: Int, y: Int) -> Bool {
  (across, down) = Place(x, y).in_picture()
  tab.count(css(".unanimous[cx='{across}'][cy='{down}']")) == 1
}

// What a chase's bar says: the stage, its level, the posts left and the total.
pub fn standing(tab: BrowserTab) -> Text {
  tab.texts(css(".chase-bar strong, .chase-bar p:first-child span")).join(", ")
}

pub fn is_dialog_open(tab: BrowserTab) -> Bool { tab.count(css("dialog[open]")) > 0 }

// Reads a number from an attribute of the one element that matches.
pub fn number(tab: BrowserTab, selector: Str, name: Str) -> F64 {
  tab.attribute(css(selector), name)?.to_float() else panic("{selector} has no number in {name}")
}
