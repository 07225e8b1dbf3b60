import test_tabs { BrowserTab, css, open_tab, role }
import ./player { click_at, drag_line, draw_first_spark, next_storm, pause, post_places }

with test_tabs

// The coach's title, and whether it offers another post.
fn coaching(tab: BrowserTab) -> (Text, Bool) {
  (
    tab.texts(css(".coach strong")).join(""),
    tab.has_text(css(".coach [role=status]"), "another post"),
  )
}

test "a chase is coached from its first post, and offered another only while one is allowed" {
  tab = open_tab("/?chase=1")
  expect tab.has_text(css(".coach [role=status]"), "Six posts have to last for four storms")
  click_at(tab, 1, 4)
  expect coaching(tab) == ("Select the claps.", true)
  expect tab.has_text(css(".coach [role=status]"), "Don't line the posts up through the cloud.")
  tab.click("All arcs of post A")
  expect coaching(tab) == ("Sketch where the arcs agree.", true)
  drag_line(tab, 11, 11, 8, 8)
  expect coaching(tab) == ("Listen to your own thunder.", true)
  click_at(tab, 19, 2)
  expect coaching(tab) == ("Listen to your own thunder.", true)
  click_at(tab, 12, 13)
  expect coaching(tab) == ("Listen to your own thunder.", false)
  draw_first_spark(tab)
  expect coaching(tab) == ("Your thunder is the strike's.", false)
  tab.click("See the flash")
  expect coaching(tab) == ("There it is.", false)

  // The Squall has room for three, but the other posts are held back.
  next_storm(tab)
  click_at(tab, 1, 4)
  expect coaching(tab) == ("Select the claps.", false)
}

test "after a flash with no post, the coach offers one, which is just for listening" {
  tab = open_tab("/?storm=spark-1")
  drag_line(tab, 8, 8, 9, 3)
  tab.click("See the flash")
  expect tab.texts(css(".points strong")) == ["43"] and tab.is_visible("You caught part of it.")
  advice = css(".coach [role=status]")
  expect tab.has_text(advice, "You can still place a post, to hear what it sounded like.")

  pause()
  click_at(tab, 1, 4)
  expect post_places(tab) == [(1, 4)] and tab.count(role(:button, "Take back")) == 0
  expect tab.texts(css(".points strong")) == ["43"]
  expect tab.texts(advice)[0].starts_with("There it is. Play the strike at any post")
}

test "Help explains the chase" {
  tab = open_tab("/")
  tab.click("How to play")
  expect tab.has_text(
    css("dialog"),
    "A chase is four storms, one of each level, on only six posts.",
  )
}

test "Help mentions the take-back, and the coach doesn't say that a post can't be moved" {
  tab = open_tab("/?storm=spark-1")
  for (row, post) in [(4, "next"), (8, "last")] {
    click_at(tab, 1, row)
    expect tab.has_text(css(".coach [role=status]"), "Place the {post} post well away")
    expect not tab.has_text(css(".coach [role=status]"), "can't be moved")
  }

  tab.click("How to play")
  expect tab.has_text(css("dialog"), "Once a round, before the flash, Take back")
  expect tab.has_text(css("dialog"), "is spent for good, with no take-back")
}
