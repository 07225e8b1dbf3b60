import test_tabs { BrowserTab, css, open_tab }
import ./player { Place, click_at, drag_line, number, point_to, post_places, select_all_arcs, sky }

with test_tabs

const sentence = "Your posts are in line, so a point and its mirror image sound the same."

// Whether the line shows, and whether its sentence does.
fn warnings(tab: BrowserTab) -> (Bool, Bool) {
  (tab.count(css(".mirror-line")) > 0, tab.is_visible(sentence))
}

// How high the drawn line is at each side of the cloud, in cells. It has to reach them both.
fn heights(tab: BrowserTab) -> List<Text> {
  line = ".mirror-line"
  from = Place.from_picture(number(tab, line, "x1"), number(tab, line, "y1"))
  to = Place.from_picture(number(tab, line, "x2"), number(tab, line, "y2"))
  [4.0, 16.0].map(x => {
    expect min(from.x, to.x) <= x <= max(from.x, to.x)
    (from.y + (to.y - from.y) * (x - from.x) / (to.x - from.x)).to_fixed(2)
  })
}

test "posts in line are accepted, with a warning that lasts until the flash" {
  tab = open_tab("/?storm=supercell-1")
  click_at(tab, 1, 5)
  expect warnings(tab) == (false, false)
  point_to(tab, 19, 5)
  expect warnings(tab) == (true, false) and heights(tab) == ["5.00", "5.00"]
  point_to(tab, 1, 9)
  expect warnings(tab) == (false, false)

  click_at(tab, 19, 5)
  point_to(tab, 19, 9)
  expect warnings(tab) == (true, true) and heights(tab) == ["5.00", "5.00"]
  expect tab.texts(css(".coach strong")) == ["Select the claps."]
  select_all_arcs(tab, ["A", "B"])
  expect tab.count(css(".unanimous")) == 27

  tab.reload()
  expect warnings(tab) == (true, true)
  drag_line(tab, 5, 5, 6, 3)
  tab.click("See the flash")
  expect warnings(tab) == (false, false)
}

test "a slanting mirror line runs through its posts" {
  tab = open_tab("/?storm=supercell-1")
  click_at(tab, 1, 4)
  click_at(tab, 12, 13)
  expect warnings(tab) == (true, true) and heights(tab) == ["6.45", "16.27"]
}

test "at a level with three posts, it takes all three to make a mirror line" {
  tab = open_tab("/?storm=tempest-412")
  click_at(tab, 0, 5)
  click_at(tab, 2, 5)
  expect warnings(tab) == (false, false)
  row = each(5, 6)
  click_at(tab, 19, row)
  expect warnings(tab) == (row == 5, row == 5)
}

test "posts that stand side by side have a line across the whole cloud" {
  tab = open_tab("/?storm=tempest-412")
  for x in [20, 19, 18] { click_at(tab, x, 3) }
  expect heights(tab) == ["3.00", "3.00"]
}

test "no line is foreseen from inside the cloud, or while two posts are left" {
  tab = open_tab("/?storm=tempest-412")
  click_at(tab, 0, 5)
  point_to(tab, 19, 5)
  expect warnings(tab) == (false, false)
  click_at(tab, 2, 5)
  point_to(tab, 10, 5)
  expect warnings(tab) == (false, false)
  point_to(tab, 19, 5)
  expect warnings(tab) == (true, false)
  tab.hover(css("h1"))
  expect warnings(tab) == (false, false)
}

test "the keyboard's cursor foresees a line too" {
  tab = open_tab("/?storm=supercell-1")
  for key in ["up", "enter", "up"] { tab.press_in(sky, key) }
  expect warnings(tab) == (false, false)
  tab.press("right")
  expect warnings(tab) == (true, false) and heights(tab) == ["7.00", "19.00"]
}

test "after the flash, a post that's placed just to listen brings no warning" {
  tab = open_tab("/?storm=supercell-1")
  click_at(tab, 1, 5)
  drag_line(tab, 5, 5, 6, 3)
  tab.click("See the flash")
  point_to(tab, 19, 5)
  expect warnings(tab) == (false, false)
  click_at(tab, 19, 5)
  expect warnings(tab) == (false, false) and post_places(tab).size == 2
}
