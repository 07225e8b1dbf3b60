import test_tabs { BrowserTab, css, open_tab }
import ./player {
  Pointer, click_at, drag_line, draw_first_spark, glows_at, next_storm, open_window,
  place_three_posts, play_stage, select_all_arcs, sky,
}

with test_tabs

test "the README's first round goes as it says" {
  tab = open_tab("/?storm=spark-1")
  for (x, y) in [(1, 4), (19, 2), (12, 13)] { click_at(tab, x, y) }
  select_all_arcs(tab, ["A", "B", "C"])
  expect [(11, 11), (8, 8), (9, 3), (8, 0), (6, 0)].all(((x, y)) => glows_at(tab, x, y))
  expect tab.count(css(".unanimous")) == 5
  draw_first_spark(tab)
  expect tab.texts(css(".likeness")) == List.filled(3, "100% alike")
  tab.click("See the flash")
  expect tab.texts(css(".points strong")) == ["100"] and tab.is_visible("That's the very bolt.")
}

test "the page fits the window, and the sky stays put through a whole round" {
  set_time_limit(120s)
  tab = open_tab("/?storm=spark-1")
  (width, height) = each((360, 740), (820, 1100), (1280, 800))
  tab.resize(width, height)
  top = gap_above_sky(tab)
  expect not tab.overflows_horizontally(css("html"))

  click_at(tab, 1, 0)
  expect gap_above_sky(tab) == top
  place_three_posts(tab)
  expect gap_above_sky(tab) == top
  drag_line(tab, 11, 11, 8, 8)
  expect gap_above_sky(tab) == top and not tab.overflows_horizontally(css(".trace-card"))
  draw_first_spark(tab)
  tab.click("See the flash")
  expect gap_above_sky(tab) == top and not tab.overflows_horizontally(css("html"))
}

fn gap_above_sky(tab: BrowserTab) -> F64 { tab.bounding_box(sky).y - tab.bounding_box(css("h1")).y }

test "on a phone that's held sideways, a finger can scroll past the sky" {
  tab = open_window("/?storm=spark-1", 740, 360, :finger)
  tab.scroll_by(css("h1"), 0.0, 220.0)
  top = tab.bounding_box(sky).y
  tab.finger_down(css("main"), 40.0, 400.0)
  tab.finger_move(css("main"), 40.0, 250.0)
  tab.finger_up()
  expect tab.bounding_box(sky).y < top - 100.0
}

// Gives each of these levels a best score of 100.
fn master(tab: BrowserTab, levels: [Str]) {
  bests = levels.map(level => "\{\"level\": \"{level}\", \"points\": 100}")
  tab.store(:local, "bests", "[{bests.join(",")}]")
}

test "best scores don't push the page wider than a phone" {
  tab = open_window("/?storm=spark-1", 360, 740, :finger)
  master(tab, ["spark", "squall", "tempest", "supercell"])
  expect tab.texts(css(".levels small")) == List.filled(4, "best 100")
  expect not tab.overflows_horizontally(css("html"))
}

test "on a small phone, the sky doesn't jump when the first post is placed" {
  tab = open_window("/?storm=spark-1", 320, 640, :finger)
  top = gap_above_sky(tab)
  click_at(tab, 1, 4)
  expect gap_above_sky(tab) == top
}

// These widths lie on both sides of each place where the layout changes.
const widths = [
  320, 359, 360, 375, 412, 568, 639, 640, 667, 719, 720, 740, 768, 799, 800, 844, 959, 960, 1023,
  1024, 1280,
]

test "at any width, Help shares the title's row, and Chase is beside the levels" {
  set_time_limit(120s)
  tab = open_window("/?storm=spark-1", 1280, 800, each(Pointer.all))
  for width in widths {
    tab.resize(width, 800)
    expect share_a_row(tab, "How to play", css("h1"))
    expect share_a_row(tab, css(".levels button:first-child"), "Supercell")
    expect share_a_row(tab, "Chase", "Supercell")
    expect not tab.overflows_horizontally(css("html, header .segmented, header button"))
  }
}

fn share_a_row(tab: BrowserTab, one: Str, other: Str) -> Bool {
  (a, b) = (tab.bounding_box(one), tab.bounding_box(other))
  (a.y + a.height / 2.0).is_near(b.y + b.height / 2.0, 2.0)
}

// A finger on the sky draws, so there has to be somewhere else to scroll by.
test "the whole sky fits in any window, with a finger's width to spare" {
  set_time_limit(120s)
  tab = open_window("/?storm=spark-1", 360, 740, :finger)
  for width in widths {
    for height in [280, 360, 480, 601, 800] {
      tab.resize(width, height)
      box = tab.bounding_box(sky)
      expect box.width <= F64(width) and box.height <= F64(height) - 44.0

      // It also has to be large enough to draw on.
      expect box.width >= 290.0
    }
  }
}

// How far down the sky is at each width, where the page also has to fit.
fn gaps_above_sky(tab: BrowserTab) -> List<F64> {
  tab.press("escape")
  widths.map(width => {
    tab.resize(width, 800)
    expect not tab.overflows_horizontally(css("html, .levels"))
    gap_above_sky(tab)
  })
}

test "at any width, no advice and no best score moves the sky or widens the page" {
  set_time_limit(180s)
  tab = open_window("/?storm=spark-1", 1280, 800, :finger)
  at_first = gaps_above_sky(tab)
  master(tab, ["squall", "tempest", "supercell"])
  click_at(tab, 1, 0)
  expect gaps_above_sky(tab) == at_first
  click_at(tab, 19, 0)
  expect gaps_above_sky(tab) == at_first
  place_three_posts(tab)
  expect gaps_above_sky(tab) == at_first
  select_all_arcs(tab, ["A", "B", "C"])
  expect gaps_above_sky(tab) == at_first
  drag_line(tab, 11, 11, 8, 8)
  expect gaps_above_sky(tab) == at_first
  draw_first_spark(tab)
  expect gaps_above_sky(tab) == at_first
  tab.click("See the flash")
  expect gaps_above_sky(tab) == at_first
}

test "at any width, the warning of a mirror line neither moves the sky nor widens the page" {
  set_time_limit(120s)
  tab = open_window("/?storm=supercell-1", 1280, 800, :finger)
  at_first = gaps_above_sky(tab)
  click_at(tab, 1, 5)
  click_at(tab, 19, 5)
  expect tab.is_visible(css(".mirror-note")) and gaps_above_sky(tab) == at_first
}

test "at any width, nothing in a chase moves the sky or widens the page" {
  set_time_limit(180s)
  tab = open_window("/?chase=1", 1280, 800, :finger)
  at_first = gaps_above_sky(tab)
  click_at(tab, 1, 4)
  expect gaps_above_sky(tab) == at_first
  draw_first_spark(tab)
  tab.click("See the flash")
  expect gaps_above_sky(tab) == at_first
  next_storm(tab)
  for stage in 2..=4 { play_stage(tab, stage) }
  expect tab.texts(css(".chase small")) == ["best 141, 4 posts"] and gaps_above_sky(tab) == at_first
  for width in widths {
    tab.resize(width, 800)
    expect not tab.overflows_horizontally(css(".chase button, .chase-bar p, .chase-summary li"))
  }
}

test "a chase's three cards fit a laptop's window" {
  tab = open_tab("/?chase=1")
  place_three_posts(tab)
  last = tab.bounding_box(css(".trace-card.post-2"))
  expect last.y + last.height - tab.bounding_box(css(".page")).y <= 800.0
}

test "in a narrow window, the sky never covers the button that has the focus" {
  set_time_limit(120s)
  tab = open_tab("/?storm=spark-1")
  tab.resize(600, 700)
  place_three_posts(tab)
  drag_line(tab, 11, 11, 8, 8)
  tab.press_in("All arcs of post C", "escape")

  // This goes back through every button, as far as the first one under the sky.
  while not tab.is_focused("Draw") {
    tab.press("shift+tab")
    box = tab.bounding_box(sky)
    expect tab.bounding_box(css("button:focus")).y >= box.y + box.height
  }
}

test "nothing that a restless player does breaks the page" {
  set_time_limit(120s)
  tab = open_tab("/?storm=squall-5")
  place_three_posts(tab)
  drag_line(tab, 11, 11, 8, 8)
  tab.run_random_steps(60)
}

test "nor does anything that one does in a chase" {
  set_time_limit(120s)
  tab = open_tab("/?chase=1")
  for stage in 1..=each(1, 4) { play_stage(tab, stage) }
  click_at(tab, 19, 2)
  tab.run_random_steps(40)
}
