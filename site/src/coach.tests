import test_tabs { BrowserTab, css, open_tab, role }
import ./player {
  click_at, drag_line, draw_first_spark, next_storm, pause, place_three_posts, post_places,
  select_all_arcs,
}

with test_tabs

const title = css(".coach strong")
const advice = css(".coach [role=status]")

test "a single round is coached from the first post to the flash" {
  tab = open_tab("/?storm=spark-1")
  expect tab.texts(title) == ["Lightning has struck, somewhere in this cloud."]
  click_at(tab, 1, 0)
  expect tab.texts(title) == ["Hear the same strike from another side."]
  place_three_posts(tab)
  expect tab.texts(title) == ["Select the claps."]
  select_all_arcs(tab, ["A", "B", "C"])
  expect tab.texts(title) == ["Sketch where the arcs agree."] and tab.is_disabled("See the flash")
  drag_line(tab, 11, 11, 8, 8)
  expect tab.texts(title) == ["Listen to your own thunder."]
  draw_first_spark(tab)
  expect tab.texts(title) == ["Your thunder is the strike's."]
  tab.click("See the flash")
  expect tab.texts(title) == ["There it is."]
}

test "the coach says where to place the next post, and the last" {
  tab = open_tab("/?storm=spark-1")
  for (row, where_to) in [
    (4, "Place the next post well away from the others. Then their arcs will cross sharply."),
    (
      8,
      "Place the last post well away from the others. Don't line the posts up through the cloud.",
    ),
  ] {
    click_at(tab, 1, row)
    expect tab.texts(advice) == ["Hear the same strike from another side. {where_to}"]
  }
}

test "the coach warns against lining up just when one post is left" {
  (name, posts) = each(("supercell-1", 2), ("tempest-412", 3))
  tab = open_tab("/?storm={name}")
  for placed in 0..=posts {
    if placed > 0 { click_at(tab, 1, 2 * placed) }
    expect tab.has_text(advice, "Don't line the posts up through the cloud.")
      == (placed == posts - 1)
  }
}

// The coach's title, and whether it offers another post.
fn coaching(tab: BrowserTab) -> (Text, Bool) {
  (tab.texts(title).join(""), tab.has_text(advice, "another post"))
}

test "a chase is coached from its first post, and offered another only while one is allowed" {
  tab = open_tab("/?chase=1")
  expect tab.has_text(advice, "Six posts have to last for four storms")
  click_at(tab, 1, 4)
  expect coaching(tab) == ("Select the claps.", true)
  expect tab.has_text(advice, "Don't line the posts up through the cloud.")
  tab.click("All arcs of post A")
  expect coaching(tab) == ("Sketch where the arcs agree.", true)
  drag_line(tab, 11, 11, 8, 8)
  expect coaching(tab) == ("Listen to your own thunder.", true)
  click_at(tab, 19, 2)
  expect coaching(tab) == ("Listen to your own thunder.", true)
  click_at(tab, 12, 13)
  expect coaching(tab) == ("Listen to your own thunder.", false)
  draw_first_spark(tab)
  expect coaching(tab) == ("Your thunder is the strike's.", false)
  tab.click("See the flash")
  expect coaching(tab) == ("There it is.", false)

  // The Squall has room for three, but the other posts are held back.
  next_storm(tab)
  click_at(tab, 1, 4)
  expect coaching(tab) == ("Select the claps.", false)
}

test "after a flash with no post, the coach offers one, which is just for listening" {
  tab = open_tab("/?storm=spark-1")
  drag_line(tab, 8, 8, 9, 3)
  tab.click("See the flash")
  expect tab.texts(css(".points strong")) == ["43"] and tab.is_visible("You caught part of it.")
  expect tab.has_text(advice, "You can still place a post, to hear what it sounded like.")

  pause()
  click_at(tab, 1, 4)
  expect post_places(tab) == [(1, 4)] and tab.count(role(:button, "Take back")) == 0
  expect tab.texts(css(".points strong")) == ["43"]
  expect tab.texts(advice)[0].starts_with("There it is. Play the strike at any post")
}
