import test_tabs { BrowserTab, css, open_tab, role }
import ./player {
  click_at, flash_short_line, glows_at, next_storm, play_stage, point_to, post_places,
  select_all_arcs, sketch, sky, standing,
}

with test_tabs

const glowing = css(".unanimous")
const held_back = "There's no post to spare. One is held back for each storm still to come."

fn expect_just_the_kinks(tab: BrowserTab) {
  expect [(11, 11), (8, 8), (9, 3), (8, 0), (6, 0)].all(((x, y)) => glows_at(tab, x, y))
  expect tab.count(glowing) == 5 and standing(tab) == "Storm 1 of 4, Spark, 4 posts left, Total 0"
}

test "points glow from a chase's first post, and it's kept apart from the single storm" {
  tab = open_tab("/?chase=1")
  expect standing(tab) == "Storm 1 of 4, Spark, 6 posts left, Total 0"
  click_at(tab, 1, 4)
  tab.click("All arcs of post A")
  expect tab.count(glowing) == 12 and standing(tab) == "Storm 1 of 4, Spark, 5 posts left, Total 0"
  click_at(tab, 19, 2)
  expect tab.count(glowing) == 0
  tab.click("All arcs of post B")
  expect_just_the_kinks(tab)
  tab.reload()
  expect_just_the_kinks(tab)

  tab.visit("/?storm=spark-1")
  expect post_places(tab).is_empty() and standing(tab) == ""
  click_at(tab, 1, 4)
  tab.click("All arcs of post A")
  expect tab.count(glowing) == 0
  tab.back()
  expect_just_the_kinks(tab)
}

test "two posts make a mirror line in a chase, and a post that's held back is refused" {
  tab = open_tab("/?chase=1")
  (mirror, note) = (css(".mirror-line"), css(".mirror-note"))
  click_at(tab, 1, 5)
  point_to(tab, 19, 5)
  expect tab.count(mirror) == 1 and tab.count(note) == 0
  click_at(tab, 19, 5)
  select_all_arcs(tab, ["A", "B"])
  expect tab.count(mirror) == 1 and tab.count(note) == 1 and tab.count(glowing) == 9
  click_at(tab, 12, 13)
  tab.click("All arcs of post C")
  expect tab.count(mirror) == 0 and tab.count(note) == 0 and tab.count(glowing) == 5

  flash_short_line(tab)
  next_storm(tab)
  click_at(tab, 1, 4)
  tab.click("All arcs of post A")
  point_to(tab, 19, 2)
  expect tab.count(glowing) == 24 and tab.count(mirror) == 0 and not tab.is_visible(held_back)
  click_at(tab, 19, 2)
  expect post_places(tab).size == 1 and tab.is_visible(held_back)
  expect standing(tab) == "Storm 2 of 4, Squall, 2 posts left, Total 29"
}

test "the last storm says when the chase's posts have run out" {
  set_time_limit(120s)
  tab = open_tab("/?chase=1")
  for row in [0, 2] { click_at(tab, 19, row) }
  for stage in 1..=3 { play_stage(tab, stage) }
  click_at(tab, 1, 4)
  click_at(tab, 19, 2)
  expect post_places(tab).size == 1 and tab.is_visible("The chase has no posts left.")
  expect standing(tab) == "Storm 4 of 4, Supercell, 0 posts left, Total 55"
}

test "posts after a flash are free, up to the level's number" {
  tab = open_tab("/?chase=1")
  click_at(tab, 1, 4)
  flash_short_line(tab)
  for (x, y) in [(19, 2), (12, 13), (0, 0)] { click_at(tab, x, y) }
  expect tab.is_visible("A Spark takes at most 3 posts.")
  for _ in 0..2 {
    expect post_places(tab).size == 3
      and standing(tab) == "Storm 1 of 4, Spark, 5 posts left, Total 29"
    expect tab.texts(css(".next button")) == ["Next storm"]
    tab.reload()
  }

  next_storm(tab)
  expect standing(tab) == "Storm 2 of 4, Squall, 5 posts left, Total 29"
}

test "the next storm starts clean at the same address, where a friend starts from the beginning" {
  tab = open_tab("/?chase=1")
  flash_short_line(tab)
  for key in ["left", "left", "left", "left", "left"] { tab.press_in(sky, key) }
  tab.press("e")
  next_storm(tab)
  expect tab.is_focused(sky) and tab.attribute("Draw", "aria-pressed") == "true"
  tab.press("enter")
  expect tab.address() == "/?chase=1" and sketch(tab) == "" and tab.is_disabled("Undo")
  expect tab.count(css(".bolt, .ring")) == 0 and tab.count(role(:button, "Next storm")) == 0
  expect standing(tab) == "Storm 2 of 4, Squall, 6 posts left, Total 29"
  expect standing(open_tab(tab.address())) == "Storm 1 of 4, Spark, 6 posts left, Total 0"
}
