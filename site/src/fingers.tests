import test_tabs { BrowserTab, css }
import ./frame
import ./player { marks, open_window, standing }

with test_tabs

const sky = css("#sky")

fn open_chase() -> BrowserTab { open_window("/?chase=1", 390, 844, :finger) }

fn touch(tab: BrowserTab, finger: Int, x: Int, y: Int) {
  tab.finger_down(sky, frame.x(x), frame.y(y), finger: finger)
}

fn slide(tab: BrowserTab, finger: Int, x: Int, y: Int) {
  tab.finger_move(sky, frame.x(x), frame.y(y), finger: finger)
}

test "a pinch with one finger held still spends no post, whichever finger lifts first" {
  tab = open_chase()
  touch(tab, 1, 1, 4)
  touch(tab, 2, 6, 8)
  slide(tab, 2, 10, 11)
  for finger in each([1, 2], [2, 1]) { tab.finger_up(finger: finger) }
  expect marks(tab) == ([], "", false)
}

test "the finger that's left from a pinch draws nothing, and the next tap works" {
  tab = open_chase()
  (lifted, left) = each((1, 2), (2, 1))
  touch(tab, 1, 9, 5)
  touch(tab, 2, 11, 7)
  slide(tab, 1, 6, 2)
  slide(tab, 2, 14, 10)
  tab.finger_up(finger: lifted)
  slide(tab, left, 15, 3)
  tab.finger_up(finger: left)
  expect marks(tab) == ([], "", false) and tab.is_disabled("Undo")

  touch(tab, 1, 1, 4)
  tab.finger_up()
  expect marks(tab) == ([(1, 4)], "", false)
  expect standing(tab) == "Storm 1 of 4, Spark, 5 posts left, Total 0"
}

const coach = css(".coach")

test "a pinch spends no post if its other finger is off the sky" {
  tab = open_chase()
  for finger in each([1, 2], [2, 1]) {
    if finger == 1 { touch(tab, 1, 1, 13) } else { tab.finger_down(coach, 60.0, 40.0, finger: 2) }
  }

  tab.finger_move(coach, 160.0, 5.0, finger: 2)
  tab.finger_up(finger: 2)
  tab.finger_up()
  expect marks(tab) == ([], "", false)
}
