import test_tabs { BrowserTab, css, open_tab }
import ./player { click_at, drag_line, open_window, pause, place_three_posts, point_to }

with test_tabs

const earlier = "Earlier clap at post A"
const later = "Later clap at post A"
const arc = "Arc at post A"
const selected = css(".clap[aria-pressed=true]")

fn marked(tab: BrowserTab) -> List<Text> { tab.texts(css(".current")) }

fn is_arc_on(tab: BrowserTab) -> Bool { tab.attribute(arc, "aria-checked") == "true" }

fn open_with_one_post() -> BrowserTab {
  tab = open_tab("/?storm=tempest-412")
  click_at(tab, 19, 2)
  tab
}

test "on a small phone, a finger steps to one of two close claps and selects it alone" {
  tab = open_window("/?storm=tempest-412", 320, 640, :finger)
  click_at(tab, 19, 2)
  expect tab.is_disabled(arc) and marked(tab).is_empty()
  for _ in 0..4 { tab.tap(later) }
  expect marked(tab) == ["1.84 s, 630 m"] and tab.count(css(".arc")) == 0 and not is_arc_on(tab)

  tab.tap(arc)
  expect tab.name_of(selected) == "Post A's clap at 1.84 s, 630 m" and is_arc_on(tab)
  tab.tap(earlier)
  expect marked(tab) == ["1.76 s, 605 m"] and not is_arc_on(tab) and tab.count(css(".arc")) == 1
  expect tab.name_of(selected) == "Post A's clap at 1.84 s, 630 m"
  expect not tab.overflows_horizontally(css("html"))
}

test "stepping stops at the ends, and goes on from a clap that's clicked" {
  tab = open_with_one_post()
  tab.click(earlier)
  expect marked(tab) == ["3.51 s, 1,205 m"]
  tab.click(later)
  expect marked(tab) == ["3.51 s, 1,205 m"]

  tab.click("Post A's clap at 1.46 s, 502 m")
  expect marked(tab) == ["1.46 s, 502 m"] and is_arc_on(tab)
  expect tab.name_of(selected) == "Post A's clap at 1.46 s, 502 m"
  for _ in 0..2 {
    tab.click(earlier)
    expect marked(tab) == ["1.21 s, 416 m"]
  }

  tab.reload()
  expect tab.count(css(".arc")) == 1 and marked(tab).is_empty() and tab.is_disabled(arc)
}

test "the keyboard selects each clap alone, and stepping saves nothing new" {
  set_time_limit(120s)
  tab = open_with_one_post()
  untouched = tab.stored(:session, "rounds")
  expect tab.texts(css(".summary")) == ["9 claps"] and untouched is not none
  for nth in 1..=9 {
    tab.press_in(later, "enter")
    expect tab.stored(:session, "rounds") == untouched
    tab.press("tab")
    tab.press("space")
    name = tab.name_of(css(".clap:nth-of-type({nth})"))
    expect tab.name_of(selected) == name and name == "Post A's clap at {marked(tab)[0]}"
    expect is_arc_on(tab) and tab.count(css(".arc")) == 1
    tab.press("space")
    expect not is_arc_on(tab) and tab.count(css(".arc")) == 0
  }

  tab.press_in(later, "space")
  expect tab.is_focused(later)
  tab.press_in(earlier, "space")
  expect marked(tab) == ["3.16 s, 1,085 m"]
}

test "Arc follows All arcs, and a click that takes an arc away makes its clap current too" {
  tab = open_with_one_post()
  tab.click(later)
  tab.click("All arcs of post A")
  expect marked(tab) == ["1.21 s, 416 m"] and is_arc_on(tab)
  tab.click(arc)
  tab.click("Post A's clap at 2.41 s, 827 m")
  expect marked(tab) == ["2.41 s, 827 m"] and not is_arc_on(tab) and tab.count(css(".arc")) == 7
}

test "each post has its own current clap, and a new storm has none" {
  tab = open_tab("/?storm=spark-1")
  click_at(tab, 1, 0)
  tab.click(later)
  place_three_posts(tab)
  expect marked(tab) == ["1.46 s, 502 m"] and tab.is_disabled("Arc at post B")

  // The bolt's top stretch is broadside to post B, and runs from 1,344 to 1,360 m away.
  tab.click("Earlier clap at post B")
  expect tab.texts(css(".post-0 .current")) == ["1.46 s, 502 m"]
  expect tab.texts(css(".post-1 .current")) == ["3.94 s, 1,351 m"]
  tab.click("Arc at post B")
  expect tab.count(css(".post-1 .arc")) == 1 and tab.count(css(".arc")) == 1

  tab.click("New storm")
  tab.click("Leave it")
  pause()
  place_three_posts(tab)
  expect marked(tab).is_empty() and tab.is_disabled(arc)
}

test "the current clap's mark is under its pin, and stays clear of the pointer's" {
  tab = open_tab("/?storm=spark-1")
  click_at(tab, 1, 0)
  for _ in 0..2 { tab.click(later) }
  pin = tab.bounding_boxes(css(".pin"))[1]
  expect tab.bounding_box(css(".current")).x.is_near(pin.x + pin.width / 2.0, 0.5)

  point_to(tab, 9, 3)
  expect marked(tab) == ["2.04 s, 699 m"] and tab.texts(css(".marker")) == ["2.49 s, 853 m"]
  expect not tab.bounding_box(css(".current span")).overlaps(tab.bounding_box(css(".marker span")))
}

test "on a touch screen of any width, each control is 44 px each way, and all of it fits" {
  set_time_limit(120s)
  tab = open_window("/?storm=tempest-412", 1280, 800, :finger)
  place_three_posts(tab)
  drag_line(tab, 5, 5, 6, 3)
  for post in ["A", "B", "C"] { tab.tap("Earlier clap at post {post}") }
  for (width, height) in [(320, 568), (390, 844), (568, 320), (800, 600), (960, 600), (1280, 800)] {
    tab.resize(width, height)
    controls = tab.bounding_boxes(css(".stepper button"))
    expect controls.size == 9 and controls.all(box => box.width >= 44.0 and box.height >= 44.0)
    expect not tab.overflows_horizontally(css("html, .stepper, .stepper button"))
    expect tab.bounding_boxes(css(".current span")).all(box => box.x + box.width <= F64(width))
  }
}

test "three cards and their controls fit a laptop's window" {
  tab = open_tab("/?storm=tempest-412")
  place_three_posts(tab)
  last = tab.bounding_box(css(".trace-card.post-2"))
  expect last.y + last.height - tab.bounding_box(css(".page")).y <= 800.0
}
