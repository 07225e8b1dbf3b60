import random
import test_tabs { BrowserTab, css, open_tab, wait }
import ./player {
  Pixel, Pointer, click_at, drag_line, draw_first_spark, flash_short_line, is_dialog_open, marks,
  open_window, pixel_at, pixel_on, point_to, post_places, press_pixel, sketch, sky, standing,
}

with test_tabs

fn double_press(tab: BrowserTab, pixel: Pixel, pointer: Pointer) {
  press_pixel(tab, pixel, pointer)
  wait(150ms)
  press_pixel(tab, pixel, pointer)
}

// Places a post at (1, 4), and presses a button that asks before it gives that up.
fn ask_to_leave(tab: BrowserTab, button: Str) {
  click_at(tab, 1, 4)
  tab.click(button)
  wait(1s)
}

test "a double press on Keep playing closes the dialog, and spends no post" {
  (width, height, pointer) = each((1280, 800, Pointer.mouse), (667, 375, Pointer.finger))
  tab = open_window("/?chase=1", width, height, pointer)
  ask_to_leave(tab, "Chase")
  double_press(tab, pixel_on(tab, "Keep playing"), pointer)
  expect not is_dialog_open(tab) and post_places(tab) == [(1, 4)]
  expect standing(tab) == "Storm 1 of 4, Spark, 5 posts left, Total 0"
}

test "nor does it place one in a single storm" {
  tab = open_window("/?storm=spark-1", 1280, 800, :mouse)
  ask_to_leave(tab, "New storm")
  double_press(tab, pixel_on(tab, "Keep playing"), :mouse)
  expect post_places(tab) == [(1, 4)] and tab.is_visible("Take back")
}

test "a double tap on Leave it spends none of the new chase's posts" {
  tab = open_window("/?chase=1", 390, 844, :finger)
  ask_to_leave(tab, "Chase")
  double_press(tab, pixel_on(tab, "Leave it", across: 0.9), :finger)
  expect tab.address() != "/?chase=1" and post_places(tab).is_empty()
  expect standing(tab) == "Storm 1 of 4, Spark, 6 posts left, Total 0"
}

test "a double click on Next storm leaves the next storm's sky alone" {
  tab = open_window("/?chase=1", 1366, 650, :mouse)
  click_at(tab, 1, 4)
  flash_short_line(tab)
  wait(1s)
  double_press(tab, pixel_on(tab, "Next storm", down: 0.15), :mouse)
  expect post_places(tab).is_empty() and tab.count(css(".anchor")) == 0
  expect standing(tab) == "Storm 2 of 4, Squall, 5 posts left, Total 29"
}

test "a double click on See the flash doesn't go on to the button that takes its place" {
  tab = open_tab("/?storm=spark-1")
  draw_first_spark(tab)
  tab.point_at("See the flash", 40.0, 28.0)
  tab.double_click("See the flash")
  expect tab.address() == "/?storm=spark-1" and tab.texts(css(".points strong")) == ["100"]
}

test "on a phone that's held sideways, a double tap on Take back doesn't place the post again" {
  tab = open_window("/?storm=spark-1", 568, 320, :finger)
  click_at(tab, 1, 4)
  tab.scroll_by(css(".trace-card"), 0.0, 900.0)
  button = pixel_on(tab, "Take back", across: 0.07, down: 0.2)
  double_press(tab, button, :finger)
  expect post_places(tab).is_empty()

  // The sky has scrolled under the finger, and a later tap there is meant.
  wait(1s)
  press_pixel(tab, button, :finger)
  expect post_places(tab).size == 1
}

test "a quick press elsewhere still places a post" {
  tab = open_window("/?chase=1", 1280, 800, :mouse)
  ask_to_leave(tab, "Chase")
  tab.click("Keep playing")
  wait(150ms)
  click_at(tab, 19, 2)
  expect post_places(tab) == [(1, 4), (19, 2)]
  expect standing(tab) == "Storm 1 of 4, Spark, 4 posts left, Total 0"
}

test "a press is ignored for just half a second, and just within 30 px" {
  set_time_limit(120s)
  (delay, off_x, off_y, posts) =
    each((480ms, 20.0, 20.0, 1), (520ms, 0.0, 0.0, 2), (150ms, -22.0, 22.0, 2))

  tab = open_window("/?chase=1", 1280, 800, :mouse)
  ask_to_leave(tab, "Chase")
  button = pixel_on(tab, "Keep playing")
  press_pixel(tab, button, :mouse)
  wait(delay)
  press_pixel(tab, Pixel { x: button.x + off_x, y: button.y + off_y }, :mouse)
  expect post_places(tab).size == posts
}

test "a press that's ignored leaves the focus where it was, and the keyboard isn't held up" {
  (width, height, pointer) = each((1280, 800, Pointer.mouse), (667, 375, Pointer.finger))
  tab = open_window("/?chase=1", width, height, pointer)
  ask_to_leave(tab, "Chase")
  double_press(tab, pixel_on(tab, "Keep playing"), pointer)
  expect tab.is_focused("Chase")
  point_to(tab, 19, 6)
  tab.press_in(sky, "enter")
  expect post_places(tab) == [(1, 4), (19, 6)]
}

test "a button that's worked by a key holds up no press" {
  tab = open_window("/?chase=1", 1280, 800, :mouse)
  ask_to_leave(tab, "Chase")
  button = pixel_on(tab, "Keep playing")
  tab.press_in("Keep playing", "enter")
  press_pixel(tab, button, :mouse)
  expect post_places(tab) == [(1, 4), (19, 6)]
}

// Scrolls the page, as far as it will go, to bring what's at one height in the window to another.
fn scroll(tab: BrowserTab, from: F64, to: F64) { tab.scroll_by(css("html"), 0.0, from - to) }

test "whichever button is pressed, the sky ignores a second press there, and takes a later one" {
  set_time_limit(180s)
  (address, pointer) = each(("/?storm=spark-1", Pointer.mouse), ("/?chase=1", Pointer.finger))
  var rng = random.new(Int(pointer))

  // In this window, the sky can be scrolled to where any button was.
  tab = open_window(address, 390, 400, pointer)
  tab.set_frame_rate(4)
  for _ in 0..15 {
    // A dialog is answered or closed, and the many claps would crowd out the other buttons.
    buttons = css(
      if is_dialog_open(tab) {
        "dialog button:not(.examples *)"
      } else {
        "button:enabled:not(.clap)"
      }
    )

    chosen = rng.below(tab.bounding_boxes(buttons).size)
    if not is_dialog_open(tab) { scroll(tab, tab.bounding_boxes(buttons)[chosen].y, 300.0) }
    box = tab.bounding_boxes(buttons)[chosen]
    pixel = Pixel { x: box.x + box.width / 2.0, y: box.y + box.height / 2.0 }
    press_pixel(tab, pixel, pointer)
    if not is_dialog_open(tab) {
      scroll(tab, pixel_at(tab, 10, 7).y, pixel.y)
      expect pixel_at(tab, 0, 14).y < pixel.y < pixel_at(tab, 0, 0).y
      before = marks(tab)
      wait(150ms)
      press_pixel(tab, pixel, pointer)
      expect marks(tab) == before

      // A post and a line bring out the rest of the buttons.
      wait(500ms)
      tab.press("d")
      click_at(tab, 1, 4)
      drag_line(tab, 11, 11, 8, 8)
      expect post_places(tab).has((1, 4)) and sketch(tab) != ""
    }

    wait(500ms)
  }
}

test "a double tap on the sky places one post, though the sky jumps when the lessons go" {
  (height, scrolled) = each((664, 2000.0), (844, 120.0))
  tab = open_window("/?chase=1", 390, height, :finger)
  scroll(tab, scrolled, 0.0)
  double_press(tab, pixel_at(tab, 1, 4), :finger)
  expect post_places(tab) == [(1, 4)]
  expect standing(tab) == "Storm 1 of 4, Spark, 5 posts left, Total 0"
}

test "in any window, however it's scrolled, a double press places one post, where it began" {
  set_time_limit(120s)
  var rng = random.new(each(1..=8))
  (address, pointer) = (["/?chase=1", "/?storm=spark-1"][rng.below(2)], Pointer.all[rng.below(2)])
  tab = open_window(address, rng.between(320, 900), rng.between(610, 900), pointer)
  (x, y) = ([1, 19][rng.below(2)], rng.between(2, 12))
  scroll(tab, pixel_at(tab, x, y).y, F64(rng.between(40, 400)))

  // No hand comes down on quite the same spot twice.
  first = pixel_at(tab, x, y)
  press_pixel(tab, first, pointer)
  wait(Duration.from_ms(rng.between(50, 450)))
  press_pixel(tab, Pixel { x: first.x, y: first.y + F64(rng.between(-29, 29)) }, pointer)
  expect marks(tab) == ([(x, y)], "", false)
}

test "quick clicks at different places each place a post, and a double click still ends a line" {
  tab = open_window("/?storm=spark-1", 1280, 800, :mouse)
  click_at(tab, 1, 4)
  wait(150ms)
  click_at(tab, 19, 2)
  click_at(tab, 11, 11)
  double_press(tab, pixel_at(tab, 8, 8), :mouse)
  click_at(tab, 9, 3)
  expect post_places(tab) == [(1, 4), (19, 2)]
  expect sketch(tab) == "M360 290L400 250M400 250L440 210M440 210L480 170"
}

test "each post's spot is ignored for its own half second, and an ignored press adds no more" {
  tab = open_window("/?storm=spark-1", 390, 844, :finger)
  press_pixel(tab, pixel_at(tab, 1, 4), :finger)
  wait(150ms)
  press_pixel(tab, pixel_at(tab, 19, 2), :finger)
  wait(250ms)
  press_pixel(tab, pixel_at(tab, 1, 3), :finger)
  expect post_places(tab) == [(1, 4), (19, 2)]
  wait(150ms)
  press_pixel(tab, pixel_at(tab, 1, 3), :finger)
  expect post_places(tab) == [(1, 4), (19, 2), (1, 3)]
}
