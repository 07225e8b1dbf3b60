import random { Rng }
import test_tabs { BrowserTab, css }
import ./grid
import ./player {
  Place, click_at, drag_line, marks, open_window, post_places, sky, slide, standing, swipe, touch,
}

with test_tabs

fn open_chase() -> BrowserTab { open_window("/?chase=1", 390, 844, :finger) }

test "a pinch with one finger held still spends no post, whichever finger lifts first" {
  tab = open_chase()
  touch(tab, Place(1, 4), finger: 1)
  touch(tab, Place(6, 8), finger: 2)
  slide(tab, Place(10, 11), finger: 2)
  for finger in each([1, 2], [2, 1]) { tab.finger_up(finger: finger) }
  expect marks(tab) == ([], "", false)
}

test "the finger that's left from a pinch draws nothing, and the next tap works" {
  tab = open_chase()
  (lifted, left) = each((1, 2), (2, 1))
  touch(tab, Place(9, 5), finger: 1)
  touch(tab, Place(11, 7), finger: 2)
  slide(tab, Place(6, 2), finger: 1)
  slide(tab, Place(14, 10), finger: 2)
  tab.finger_up(finger: lifted)
  slide(tab, Place(15, 3), finger: left)
  tab.finger_up(finger: left)
  expect marks(tab) == ([], "", false) and tab.is_disabled("Undo")

  swipe(tab, [Place(1, 4)], pointer: :finger)
  expect marks(tab) == ([(1, 4)], "", false)
  expect standing(tab) == "Storm 1 of 4, Spark, 5 posts left, Total 0"
}

const coach = css(".coach")

test "a pinch spends no post if its other finger is off the sky" {
  tab = open_chase()
  for finger in each([1, 2], [2, 1]) {
    if finger == 1 {
      touch(tab, Place(1, 13), finger: 1)
    } else {
      tab.finger_down(coach, 60.0, 40.0, finger: 2)
    }
  }

  tab.finger_move(coach, 160.0, 5.0, finger: 2)
  tab.finger_up(finger: 2)
  tab.finger_up()
  expect marks(tab) == ([], "", false)
}

test "a thumb that rests off the sky doesn't stop a tap" {
  tab = open_chase()
  tab.finger_down(coach, 60.0, 40.0, finger: 2)
  tab.finger_move(coach, 63.0, 38.0, finger: 2)
  swipe(tab, [Place(1, 4)], pointer: :finger)
  expect post_places(tab) == [(1, 4)]
}

test "a finger that the sky ignores as a double tap still makes a pinch" {
  tab = open_chase()
  swipe(tab, [Place(1, 4)], pointer: :finger)
  touch(tab, Place(1, 4), finger: 1)
  touch(tab, Place(19, 2), finger: 2)
  for finger in [2, 1] { tab.finger_up(finger: finger) }
  expect post_places(tab) == [(1, 4)]
}

// Puts a finger down, slides it or lifts it, or presses a key. `down` has those that are down.
fn fidget(tab: BrowserTab, edit down: Set<Int>, edit rng: Rng) {
  (finger, point) = (rng.between(1, 3), rng.sample(grid.usable_points, 1)[0])
  if down.add(finger) {
    touch(tab, Place(point.x, point.y), finger: finger)
  } else if rng.below(4) == 0 {
    for key in ["up", "enter"] { tab.press_in(sky, key) }
  } else if rng.below(3) == 0 or down.size == 1 {
    slide(tab, Place(point.x, point.y), finger: finger)
  } else {
    tab.finger_up(finger: finger)
    down.swap_remove(finger)
  }
}

test "once two fingers are on the sky, nothing that follows marks it until they've all lifted" {
  set_time_limit(180s)
  var rng = random.new(each(1..=2))
  tab = open_chase()
  for x in [6, 10, 14] { drag_line(tab, x, 0, x, 11) }
  for _ in 0..6 {
    tab.press(["d", "e"][rng.below(2)])
    if rng.below(2) == 0 { click_at(tab, 8, 5) }
    before = marks(tab)

    // The first finger may be part way through a stroke when the second comes.
    points = rng.sample(grid.usable_points, 3)
    touch(tab, Place(points[0].x, points[0].y), finger: 1)
    if rng.below(2) == 0 { slide(tab, Place(points[1].x, points[1].y), finger: 1) }
    touch(tab, Place(points[2].x, points[2].y), finger: 2)
    var down = Set.of([1, 2])
    for _ in 0..rng.below(10) { fidget(tab, edit down, edit rng) }
    if rng.below(4) == 0 {
      // An interrupted touch also ends a line that was begun.
      tab.cancel_touch()
      expect marks(tab) == (before.0, before.1, false)
    } else {
      for finger in down { tab.finger_up(finger: finger) }
      expect marks(tab) == before
    }
  }

  tab.press("escape")
  swipe(tab, [Place(1, 4)], pointer: :finger)
  expect post_places(tab) == [(1, 4)]
}
