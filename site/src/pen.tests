import random { Rng }
import test_tabs { BrowserTab, css, open_tab }
import ./figure { Figure }
import ./player {
  Marks, Place, Pointer, click_at, drag_line, marks, open_window, pause, pixel_at, pixel_on,
  point_to, post_places, press_pixel, sketch, sky, slide, standing, swipe, touch,
}

with test_tabs

test "a drag draws one line, which stops at the edge of the cloud" {
  tab = open_tab("/")
  drag_line(tab, 15, 5, 20, 7)
  expect sketch(tab) == "M640 410L680 330"
  expect tab.count(css(".anchor")) == 0 and post_places(tab).is_empty()
}

test "clicks draw from point to point, until the same point is clicked again" {
  tab = open_tab("/")
  click_at(tab, 5, 5)
  point_to(tab, 6, 3)
  expect tab.attribute(css(".next-line"), "d") == "M240 410L280 490" and sketch(tab) == ""
  for (x, y) in [(6, 3), (8, 2), (8, 2), (12, 9)] { click_at(tab, x, y) }
  expect sketch(tab) == "M240 410L280 490M280 490L360 530"
}

test "a click that slips toward the next point is still a click" {
  tab = open_tab("/")
  click_at(tab, 5, 5)

  // That's from just nearer (6, 3) to just nearer (7, 3).
  swipe(tab, [Place { x: 6.45, y: 3.0 }, Place { x: 6.55, y: 3.0 }])
  expect sketch(tab) == "M240 410L280 490" and tab.count(css(".anchor")) == 1
}

// What the sky shows after each of a run of clicks, which slip by up to `most` cells each way.
fn marks_after_clicks(most: F64) -> List<Marks> {
  tab = open_tab("/?storm=spark-1")
  var places = random.new(1), slips = random.new(2), shown = List<Marks>()
  for _ in 0..25 {
    place = Place { x: 20.0 * places.float(), y: 14.0 * places.float() }
    (right, up) = (2.0 * slips.float() - 1.0, 2.0 * slips.float() - 1.0)
    swipe(tab, [place, place.moved(most * right, most * up)])
    shown.push(marks(tab))
  }

  tab.close()
  shown
}

test "anywhere in the sky, a shaky click does just what a steady one does" {
  set_time_limit(120s)
  expect marks_after_clicks(0.3) == marks_after_clicks(0.0)
}

test "a click outside the cloud, or Escape, ends a line without using up a post" {
  tab = open_tab("/")
  click_at(tab, 5, 5)
  if each(true, false) { click_at(tab, 1, 5) } else { tab.press("escape") }
  click_at(tab, 9, 9)
  expect sketch(tab) == "" and post_places(tab).is_empty()
}

test "a right click ends a line, and neither draws nor places a post" {
  tab = open_tab("/?chase=1")
  click_at(tab, 11, 11)
  expect marks(tab) == ([], "", true)
  for (x, y) in [(8, 8), (1, 4)] {
    point_to(tab, x, y)
    tab.right_click(sky)
    expect tab.texts(css("#whereabouts"))[0].starts_with("Column {x}, row {y},")
    expect marks(tab) == ([], "", false)
  }

  expect standing(tab) == "Storm 1 of 4, Spark, 6 posts left, Total 0"
  click_at(tab, 9, 3)
  expect marks(tab) == ([], "", true)
}

test "a click on a post's letter plays that post, and doesn't place another" {
  tab = open_tab("/")
  click_at(tab, 1, 0)
  tab.press("escape")
  pause()
  swipe(tab, [Place(1, 0).moved(0.0, 0.75)])
  expect post_places(tab).size == 1 and tab.count(css(".ring")) == 1
}

test "a click at any edge of a post's sign or balloon doesn't place another post" {
  tab = open_tab("/")
  click_at(tab, 1, each(0, 4))
  pause()
  sign = css("#posts .solid + .solid")
  for (across, down) in [(0.5, 0.0), (0.0, 0.5), (1.0, 0.5), (0.5, 1.0)] {
    press_pixel(tab, pixel_on(tab, sign, across, down), :mouse)
    expect post_places(tab).size == 1
  }
}

test "a drag that starts outside the cloud, or is given up, does nothing" {
  tab = open_tab("/")
  drag_line(tab, 1, 5, 8, 8)
  point_to(tab, 5, 5)
  tab.pointer_down()
  point_to(tab, 8, 9)
  tab.press("escape")
  tab.pointer_up()
  expect sketch(tab) == "" and post_places(tab).is_empty()
}

// The way from a grid point straight to so many pixels to its right and above it.
fn way_from(tab: BrowserTab, x: Int, y: Int, right: F64, up: F64) -> List<Place> {
  cell = pixel_at(tab, 1, 0).x - pixel_at(tab, 0, 0).x
  [Place(x, y), Place(x, y).moved(right / cell, up / cell)]
}

test "a finger that swipes off the top or the bottom of the sky spends no post" {
  tab = open_window("/?chase=1", 390, 844, :finger)
  swipe(tab, way_from(tab, 10, 14, 0.0, 120.0), pointer: :finger)
  swipe(tab, way_from(tab, 1, 0, 0.0, -250.0), pointer: :finger)
  expect post_places(tab).is_empty()
  expect standing(tab) == "Storm 1 of 4, Spark, 6 posts left, Total 0"
}

test "a drag off the sky or back to its start is no click, but a slip is" {
  tab = open_window("/?chase=1", 1280, 800, :mouse)
  swipe(tab, way_from(tab, 20, 5, 400.0, 0.0))
  swipe(tab, [Place(1, 4), Place(1, 8), Place(1, 4)])
  expect post_places(tab).is_empty()
  swipe(tab, way_from(tab, 20, 5, 8.0, 0.0))
  swipe(tab, way_from(tab, 12, 6, 600.0, 0.0))
  expect marks(tab)
    == ([(20, 5)], "M520 370L560 370M560 370L600 370M600 370L640 370M640 370L680 370", false)
}

test "wherever a swipe ends, it places and begins nothing, and draws only from its own start" {
  set_time_limit(180s)
  pointer = each(Pointer.mouse, Pointer.finger)
  var rng = random.new(Int(pointer))
  tab = open_window("/?storm=spark-1", 1280, 800, pointer)
  tab.set_frame_rate(4)
  for _ in 0..16 {
    start = rng.sample(grid.usable_points, 1)[0]
    from = Place(start.x, start.y)

    // It gets just over half a cell away, and then goes back, or on to somewhere that may be off
    // the sky.
    angle = rng.float() * 6.3
    away = from.moved(0.55 * angle.cos(), 0.55 * angle.sin())
    (x, y) = if rng.below(2) == 0 {
      (Int(start.x), Int(start.y))
    } else {
      (rng.between(-1, 25), rng.between(-2, 16))
    }

    // A line may have been begun by an earlier click.
    if rng.below(2) == 0 { click_at(tab, 10, 5) }
    swipe(tab, [from, away, Place(x, y)], pointer: pointer)

    end = Point { x: x.clamp(grid.cloud_left, grid.cloud_right), y: y.clamp(0, grid.cloud_top) }
    lines: List<Stretch> = if start.is_in_cloud() and end != start {
      [Stretch { from: start, to: end }]
    } else {
      []
    }

    expect marks(tab) == ([], frame.path(Figure.of(lines).links), false)
    tab.press("ctrl+z")
  }
}

test "an interrupted touch draws nothing, and nor does one that a second finger joins" {
  tab = open_tab("/")
  touch(tab, Place(5, 5))
  slide(tab, Place(9, 10))
  tab.cancel_touch()
  expect sketch(tab) == ""

  touch(tab, Place(5, 5))
  touch(tab, Place(1, 5), finger: 2)
  slide(tab, Place(6, 3))
  tab.finger_up(finger: 2)
  tab.finger_up()
  expect sketch(tab) == "" and post_places(tab).is_empty()
}

test "the eraser takes out all that one stroke crosses, and one Undo brings it back" {
  tab = open_tab("/")
  for x in [6, 9, 14] { drag_line(tab, x, 3, x + 1, 7) }
  all_three = sketch(tab)
  tab.click("Erase")
  drag_line(tab, 4, 5, 12, 5)
  expect sketch(tab) == "M600 490L640 330"
  point_to(tab, 14, 3)
  expect tab.attribute(css(".doomed"), "d") == "M600 490L640 330"
  click_at(tab, 14, 3)
  expect sketch(tab) == ""
  tab.click("Undo")
  tab.click("Undo")
  expect sketch(tab) == all_three
}

test "a click with the eraser places a post, and the next storm has the pencil in hand" {
  tab = open_tab("/?storm=spark-1")
  drag_line(tab, 11, 11, 8, 8)
  drawn = sketch(tab)
  tab.click("Erase")
  pause()
  click_at(tab, 1, 4)
  expect marks(tab) == ([(1, 4)], drawn, false) and tab.attribute("Erase", "aria-pressed") == "true"
  tab.click("New storm")
  tab.click("Leave it")
  expect tab.attribute("Draw", "aria-pressed") == "true"
}

test "a stroke of the eraser takes what it crosses, even if it ends off the sky or at its start" {
  tab = open_tab("/")
  for x in [6, 14] { drag_line(tab, x, 3, x + 1, 7) }
  tab.click("Erase")
  swipe(tab, [Place(10, 5), Place(25, 5), Place(each(10, 25), 5)])
  expect marks(tab) == ([], "M280 490L320 330", false)
}

test "a quick stroke of the eraser takes out lines that lie close together" {
  tab = open_tab("/")
  for y in [6, 7, 8] { drag_line(tab, 6, 3, 7, y) }
  tab.click("Erase")
  drag_line(tab, 4, 4, 12, 4)
  expect sketch(tab) == ""
}

fn any_line(edit rng: Rng) -> Stretch {
  ends = rng.sample(grid.cloud_points, 2)
  Stretch { from: ends[0], to: ends[1] }
}

fn straddles(one: Stretch, other: Stretch) -> Bool {
  other.side_of(one.from) * other.side_of(one.to) < 0
}

// In cells. Stretches that don't cross are nearest at one of their ends.
fn gap_from_ends(one: Stretch, other: Stretch) -> F64 {
  min(
    other.distance_to(F64(one.from.x), F64(one.from.y)),
    other.distance_to(F64(one.to.x), F64(one.to.y)),
  )
}

test "in any tangle, a stroke of the eraser takes all that it crosses and nothing that it misses" {
  set_time_limit(120s)
  var rng = random.new(1)
  tab = open_tab("/")
  lines = List.filled_by(16, _ => any_line(edit rng))
  for line in lines {
    drag_line(tab, line.from.x, line.from.y, line.to.x, line.to.y)
  }

  (whole, links) = (sketch(tab), Figure.of(lines).links)
  tab.click("Erase")
  for _ in 0..10 {
    stroke = any_line(edit rng)
    drag_line(tab, stroke.from.x, stroke.from.y, stroke.to.x, stroke.to.y)
    left = sketch(tab)
    for link in links {
      if straddles(link, stroke) and straddles(stroke, link) {
        expect not left.contains(frame.path([link]))
      } else if min(gap_from_ends(link, stroke), gap_from_ends(stroke, link)) > 0.5 {
        expect left.contains(frame.path([link]))
      }
    }

    if left != whole { tab.press("ctrl+z") }
  }
}

fn press_all(tab: BrowserTab, keys: Str) {
  for key in keys.split(' ') { tab.press(key) }
}

test "the keyboard can place a post, draw, erase and see the flash" {
  tab = open_tab("/")
  tab.focus(sky)
  press_all(tab, "enter left left left enter")
  expect post_places(tab) == [(0, 4)]

  // The third step to the right skips the column that's too near the cloud.
  press_all(tab, "up right right right")
  expect tab.texts(css("#whereabouts")) == ["Column 4, row 5, on the arcs of 0 posts"]
  press_all(tab, "enter right up up space right enter enter")
  expect sketch(tab) == "M200 410L240 330M240 330L280 330"
  press_all(tab, "e enter")
  expect sketch(tab) == "M200 410L240 330"

  tab.press_in("See the flash", "enter")
  expect tab.is_focused(css(".result"))
}

test "an Enter that's held down clicks only once" {
  tab = open_tab("/?storm=spark-1")
  tab.focus(sky)
  press_all(tab, "up right right")
  tab.key_down("enter")
  tab.key_repeat("enter")
  tab.key_up("enter")
  expect marks(tab) == ([], "", true)
  press_all(tab, "up enter")
  expect sketch(tab) == "M200 450L200 410"
}

test "the cursor can step up past a post" {
  tab = open_tab("/")
  tab.focus(sky)
  press_all(tab, "up enter up")
  expect tab.texts(css("#whereabouts")) == ["Column 1, row 5, outside the cloud"]
}
