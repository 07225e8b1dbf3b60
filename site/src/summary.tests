import test_tabs { BrowserTab, css, open_tab }
import ./figure { Figure }
import ./player {
  click_at, drag_line, flash_short_line, next_storm, play_stage, post_places, sky, standing,
}
import ./storm { Level, Storm }

with test_tabs

const warning =
  "You'd seen one of these bolts before, so this chase doesn't count toward your best."

fn summed_up(tab: BrowserTab) -> Text {
  tab.texts(css(".chase-summary :is(h3, .score, .posts, .total, .spent)")).join(", ")
}

const short_chase = "Spark, scored 29, 1 post, Squall, scored 16, 1 post, "
  + "Tempest, scored 10, 1 post, Supercell, scored 15, 1 post, 70 out of 400, 4 posts spent"

fn best_chase(tab: BrowserTab) -> Text { tab.texts(css(".chase small")).join("") }

test "the fourth flash sums the chase up and sets the bests, which a free post doesn't change" {
  set_time_limit(120s)
  tab = open_tab("/?chase=1")
  for stage in 1..=4 {
    expect summed_up(tab) == "" and best_chase(tab) == ""
    play_stage(tab, stage)
  }

  for _ in 0..2 {
    expect summed_up(tab) == short_chase and not tab.is_visible(warning)
    expect best_chase(tab) == "best 70, 4 posts" and tab.count(css(".seen, .next button")) == 0
    expect tab.texts(css(".levels small")) == ["best 29", "best 16", "best 10", "best 15"]
    click_at(tab, 19, 2)
    tab.reload()
  }

  expect standing(tab) == "Storm 4 of 4, Supercell, 2 posts left, Total 70"
  expect post_places(tab).size == 2 and tab.count(css(".chase-summary svg")) == 4
  expect tab.attribute(css("li:nth-child(2) .drawn"), "d") == "M320 290L360 170"
  for i, level in Level.all {
    bolt = Figure.of(Storm { level, number: 1 }.bolt().stretches)
    expect tab.attribute(css("li:nth-child({i + 1}) .struck"), "d") == frame.path(bolt.links)
  }

  // A finished chase is left without a question.
  tab.click("Another chase")
  expect tab.address() != "/?chase=1" and summed_up(tab) == ""
  expect standing(tab) == "Storm 1 of 4, Spark, 6 posts left, Total 0"
}

test "a chase doesn't count if one of its bolts had been seen" {
  set_time_limit(120s)
  flash_short_line(open_tab("/?storm=squall-1"), stage: 2)
  tab = open_tab("/?chase=1")
  for stage in 1..=4 { play_stage(tab, stage) }
  for _ in 0..2 {
    expect summed_up(tab) == short_chase and tab.is_visible(warning) and best_chase(tab) == ""
    expect tab.texts(css(".levels button:first-child small")) == ["best 29"]
    tab.reload()
  }
}

test "of two tabs in one chase, neither counts if each gets to a flash first" {
  set_time_limit(120s)
  tabs = [open_tab("/?chase=1"), open_tab("/?chase=1")]
  for stage in 1..=4 {
    for tab in if stage < 4 { tabs } else { [tabs[1], tabs[0]] } { play_stage(tab, stage) }
  }

  for tab in tabs {
    expect summed_up(tab) == short_chase and tab.is_visible(warning) and best_chase(tab) == ""
  }
}

// Tries this many posts in each storm, and draws each bolt exactly.
fn trace_chase(tab: BrowserTab, number: Int, tried: [Int]) {
  tab.visit("/?chase={number}")
  for i, level in Level.all {
    for post in 0..tried[i] { click_at(tab, 1, 2 * post) }
    for part in Storm { level, number }.bolt().stretches {
      drag_line(tab, part.from.x, part.from.y, part.to.x, part.to.y)
    }

    tab.click("See the flash")
    if i < 3 { next_storm(tab) }
  }
}

test "of equal totals the chase with fewer posts is the best, and a lower total never is" {
  set_time_limit(240s)
  tab = open_tab("/?chase=1")
  trace_chase(tab, 1, [2, 2, 1, 1])
  expect best_chase(tab) == "best 400, 6 posts"
  trace_chase(tab, 2, [1, 1, 1, 3])
  expect best_chase(tab) == "best 400, 5 posts"
  expect standing(tab) == "Storm 4 of 4, Supercell, 1 post left, Total 400"
  expect tab.texts(css(".chase-summary .posts")) == ["1 post", "1 post", "1 post", "2 posts"]
  expect tab.is_visible("A Supercell takes at most 2 posts.")

  tab.visit("/?chase=3")
  for stage in 1..=4 { play_stage(tab, stage) }
  expect tab.is_visible("4 posts spent") and not tab.is_visible(warning)
  expect best_chase(tab) == "best 400, 5 posts"
}

test "a better chase from another tab stays the best, even if this tab didn't hear of it" {
  set_time_limit(120s)
  tab = open_tab("/?chase=1")
  for stage in 1..=3 { play_stage(tab, stage) }
  tab.store(:local, "best_chase", `{"total": 71, "posts": 6}`, is_heard: false)
  play_stage(tab, 4)
  expect best_chase(tab) == "best 71, 6 posts"
}

// Goes forward from wherever the focus is to a button, and presses it.
fn tab_to(tab: BrowserTab, button: Str) {
  for _ in 0..8 {
    if not tab.is_focused(button) { tab.press("tab") }
  }

  expect tab.is_focused(button)
  tab.press("enter")
}

test "a whole chase can be played by keyboard, even on no posts until the last storm" {
  set_time_limit(120s)
  tab = open_tab("/?chase=1")
  tab.focus(sky)
  for stage in 1..=4 {
    // The first arrow puts the cursor at (1, 4), and the cloud is two steps to the right.
    tab.press("up")
    if stage == 4 { tab.press("enter") }
    for key in ["right", "right", "enter", "up", "enter"] { tab.press(key) }
    tab_to(tab, "See the flash")
    if stage < 4 { tab_to(tab, "Next storm") }
  }

  expect tab.texts(css(".chase-summary .posts")) == ["0 posts", "0 posts", "0 posts", "1 post"]
  expect tab.is_visible("1 post spent") and best_chase(tab).ends_with(", 1 post")
  tab_to(tab, "Another chase")
  expect standing(tab) == "Storm 1 of 4, Spark, 6 posts left, Total 0"
}
