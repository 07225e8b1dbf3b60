import test_tabs { BrowserTab, css, open_blank_tab, open_tab, role }
import ./player {
  click_at, drag_line, flash_short_line, glows_at, open_window, pause, place_three_posts, point_to,
  post_places, select_all_arcs, sketch, sky,
}

with test_tabs

const glowing = css(".unanimous")
const advice = css(".coach [role=status]")

// The letters of the cards that have the button.
fn offered_at(tab: BrowserTab) -> List<Text> { tab.texts(css(".trace-card:has(.take-back) h2")) }

fn open_with_two_posts() -> BrowserTab {
  tab = open_tab("/?storm=spark-1")
  click_at(tab, 1, 4)
  click_at(tab, 19, 2)
  tab
}

test "the newest post is taken back and placed elsewhere, and the rest of the round stays" {
  tab = open_with_two_posts()
  click_at(tab, 12, 13)
  select_all_arcs(tab, ["A", "B", "C"])
  drag_line(tab, 11, 11, 8, 8)
  drawn = sketch(tab)
  kept_arcs = tab.count(css(".post-0 .arc, .post-1 .arc"))
  expect tab.count(glowing) == 5 and offered_at(tab) == ["Post C"]

  tab.click("Take back")
  expect post_places(tab) == [(1, 4), (19, 2)]
    and tab.count(css(".trace-card")) == 2
    and sketch(tab) == drawn
  expect tab.count(css(".arc")) == kept_arcs and tab.count(glowing) == 0
  expect tab.has_text(advice, "Place the last post")

  click_at(tab, 10, 14)
  expect tab.has_text(css(".post-2 .summary"), "5 claps") and tab.count(css(".arc")) == kept_arcs
  select_all_arcs(tab, ["C"])
  expect [(11, 11), (8, 8), (9, 3), (8, 0), (6, 0)].all(((x, y)) => glows_at(tab, x, y))
  expect tab.count(glowing) == 5 and offered_at(tab).is_empty()

  click_at(tab, 0, 0)
  tab.click("Undo")
  expect sketch(tab) == "" and post_places(tab) == [(1, 4), (19, 2), (10, 14)]
}

test "Redo outlasts a take-back, and a line that was begun doesn't swallow the next post" {
  tab = open_with_two_posts()
  drag_line(tab, 5, 5, 6, 3)
  tab.click("Undo")
  click_at(tab, 8, 8)
  tab.click("Take back")
  pause()
  click_at(tab, 19, 3)
  tab.click("Redo")
  expect post_places(tab) == [(1, 4), (19, 3)] and sketch(tab) == "M240 410L280 490"
}

test "a mirror line goes with the post that made it" {
  tab = open_tab("/?storm=supercell-1")
  (mirror, note) = (css(".mirror-line"), css(".mirror-note"))
  click_at(tab, 1, 5)
  click_at(tab, 19, 5)
  select_all_arcs(tab, ["A", "B"])
  expect tab.count(mirror) == 1 and tab.count(note) == 1 and tab.count(glowing) == 27

  tab.click("Take back")
  expect tab.count(mirror) == 0 and tab.count(note) == 0
  point_to(tab, 19, 5)
  expect tab.count(mirror) == 1 and tab.count(note) == 0
  click_at(tab, 2, 14)
  select_all_arcs(tab, ["B"])
  expect tab.count(mirror) == 0 and tab.count(note) == 0 and tab.count(glowing) == 14
}

test "a take-back stays used through a reload, a link and Back, and another storm has its own" {
  tab = open_with_two_posts()
  tab.click("Take back")
  tab.reload()
  expect post_places(tab) == [(1, 4)] and offered_at(tab).is_empty()
  tab.visit("/?storm=spark-2")
  click_at(tab, 19, 2)
  expect offered_at(tab) == ["Post A"]
  tab.back()
  expect post_places(tab) == [(1, 4)] and offered_at(tab).is_empty()
}

test "a round that was saved before there were take-backs has its one" {
  tab = open_blank_tab()
  tab.store(
    :session,
    "rounds",
    `{"all": [{"storm": {"level": "spark", "number": 1}, "posts": [{"place": {"x": 1, "y": 4}, "arcs": []}], "lines": [], "has_flashed": false, "was_seen_before": false, "allowance": null}], "chases": []}`,
  )
  tab.visit("/?storm=spark-1")
  expect offered_at(tab) == ["Post A"]
  tab.click("Take back")
  expect post_places(tab).is_empty()
}

test "a post that's put back in the same place has no arcs and no current clap" {
  tab = open_with_two_posts()
  for letter in ["A", "B"] {
    tab.click("Later clap at post {letter}")
    tab.click("Arc at post {letter}")
  }

  heard = tab.attribute(css(".post-1 .heard"), "d")
  expect tab.count(css(".current")) == 2 and tab.count(css(".arc")) == 2 and heard is not none
  tab.click("Take back")
  pause()
  click_at(tab, 19, 2)
  expect tab.texts(css(".post-1 .summary")) == ["5 claps"]
  expect tab.attribute(css(".post-1 .heard"), "d") == heard and tab.is_disabled("Arc at post B")
  expect tab.count(css(".post-1 .arc, .post-1 .current")) == 0
  expect tab.count(css(".post-0 .current")) == 1
  expect tab.attribute("Arc at post A", "aria-checked") == "true"
  expect tab.attribute(css(".post-0 .clap:first-of-type"), "aria-pressed") == "true"
}

test "the time that was pointed at on a card goes with it" {
  tab = open_with_two_posts()
  tab.hover(css(".post-1 .chart"))
  expect tab.count(css(".probe")) == 1
  tab.press_in("Take back", "enter")
  for key in ["up", "up", "enter"] { tab.press(key) }
  expect post_places(tab) == [(1, 4), (1, 5)] and tab.count(css(".probe")) == 0
}

test "a round with a take-back scores and counts as usual, and there's none after a flash" {
  tab = open_tab("/?storm=spark-1")
  click_at(tab, 1, 4)
  tab.click("Take back")
  click_at(tab, 19, 2)
  flash_short_line(tab)
  expect tab.texts(css(".points strong")) == ["29"]
  expect tab.texts(css(".levels small")) == ["best 29"]

  tab.visit("/?storm=spark-2")
  click_at(tab, 1, 4)
  drag_line(tab, 7, 11, 4, 7)
  expect offered_at(tab) == ["Post A"]
  tab.click("See the flash")
  expect tab.texts(css(".points strong")) == ["39"] and offered_at(tab).is_empty()
  click_at(tab, 19, 2)
  expect post_places(tab) == [(1, 4), (19, 2)] and offered_at(tab).is_empty()
}

test "by keyboard, a second Enter places nothing, and the emptied round is left unasked" {
  tab = open_tab("/?storm=spark-1")
  for key in ["up", "enter"] { tab.press_in(sky, key) }
  expect post_places(tab) == [(1, 4)]
  while not tab.is_focused("Take back") { tab.press("tab") }
  tab.press("enter")
  tab.press("enter")
  expect post_places(tab).is_empty() and tab.is_focused(sky)
  expect tab.has_text(advice, "Place a listening post")

  tab.press_in("New storm", "enter")
  expect tab.address() != "/?storm=spark-1" and tab.count(role(:button, "Leave it")) == 0
  for key in ["up", "enter"] { tab.press_in(sky, key) }
  expect offered_at(tab) == ["Post A"]
}

test "a chase has no take-back" {
  tab = open_tab("/?chase=1")
  click_at(tab, 1, 4)
  expect post_places(tab) == [(1, 4)] and offered_at(tab).is_empty()
}

test "on a touch screen of any width, the button is 44 px each way, and clear of the stepper" {
  set_time_limit(120s)
  tab = open_window("/?storm=tempest-412", 1280, 800, :finger)
  place_three_posts(tab)
  drag_line(tab, 5, 5, 6, 3)
  for (width, height) in [(320, 568), (390, 844), (412, 900), (568, 320), (800, 600), (1280, 800)] {
    tab.resize(width, height)
    (button, arc) = (tab.bounding_box("Take back"), tab.bounding_box("Arc at post C"))
    expect button.width >= 44.0 and button.height >= 44.0
    expect button.x >= arc.x + arc.width + 10.0 or button.y >= arc.y + arc.height + 10.0
    expect not tab.overflows_horizontally(css("html, .trace-card, .take-back"))
  }
}
