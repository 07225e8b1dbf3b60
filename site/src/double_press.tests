import test_tabs { BrowserTab, css, wait }
import ./player { Pointer, Spot, click_at, flash_short_line, open_window, post_places, press }
import ./player { spot_on, standing }

with test_tabs

fn double_press(tab: BrowserTab, spot: Spot, pointer: Pointer) {
  press(tab, spot, pointer)
  wait(150ms)
  press(tab, spot, pointer)
}

// Places a post at (1, 4), and presses a button that asks before it gives that up.
fn ask_to_leave(tab: BrowserTab, button: Str) {
  click_at(tab, 1, 4)
  tab.click(button)
  wait(1s)
}

test "a double press on Keep playing closes the dialog, and spends no post" {
  (width, height, pointer) = each((1280, 800, Pointer.mouse), (667, 375, Pointer.finger))
  tab = open_window("/?chase=1", width, height, pointer)
  ask_to_leave(tab, "Chase")
  double_press(tab, spot_on(tab, "Keep playing"), pointer)
  expect tab.count(css("dialog[open]")) == 0 and post_places(tab) == [(1, 4)]
  expect standing(tab) == "Storm 1 of 4, Spark, 5 posts left, Total 0"
}

test "nor does it place one in a single storm" {
  tab = open_window("/?storm=spark-1", 1280, 800, :mouse)
  ask_to_leave(tab, "New storm")
  double_press(tab, spot_on(tab, "Keep playing"), :mouse)
  expect post_places(tab) == [(1, 4)] and tab.is_visible("Take back")
}

test "a double tap on Leave it spends none of the new chase's posts" {
  tab = open_window("/?chase=1", 390, 844, :finger)
  ask_to_leave(tab, "Chase")
  double_press(tab, spot_on(tab, "Leave it", across: 0.9), :finger)
  expect tab.address() != "/?chase=1" and post_places(tab).is_empty()
  expect standing(tab) == "Storm 1 of 4, Spark, 6 posts left, Total 0"
}

test "a double click on Next storm leaves the next storm's sky alone" {
  tab = open_window("/?chase=1", 1366, 650, :mouse)
  click_at(tab, 1, 4)
  flash_short_line(tab, 1)
  wait(1s)
  double_press(tab, spot_on(tab, "Next storm", down: 0.15), :mouse)
  expect post_places(tab).is_empty() and tab.count(css(".anchor")) == 0
  expect standing(tab) == "Storm 2 of 4, Squall, 5 posts left, Total 29"
}
