import test_tabs { css, open_tab }
import ./figure { Figure }
import ./frame
import ./player { click_at, drag_line, flash_short_line, next_storm, post_places, sketch, standing }
import ./storm { Storm }

with test_tabs

test "a friend who opens the copied link hears the same strike" {
  tab = open_tab("/")
  tab.click("Tempest")
  expect tab.is_visible("13 stretches and 3 forks, from top to ground")
  tab.click("Copy a link to this storm")
  (_, query) = (tab.copied() else "").cut('?')
  friend = open_tab("/?{query else ""}", browser: "friend")
  click_at(tab, 1, 0)
  click_at(friend, 1, 0)
  expect friend.address() == tab.address()
  expect friend.attribute(css(".heard"), "d") == tab.attribute(css(".heard"), "d")
}

// test/clipboard.js tries a browser that refuses.
test "the page says that a chase's link has been copied" {
  tab = open_tab("/?chase=1")
  tab.click("Copy a link to this chase")
  expect tab.is_visible("Copied a link to this chase.")
}

// storm.tests pins the bolts as native code grows them, and the page grows them in JavaScript.
test "a link opens the same bolt in the browser, at every level" {
  linked = Storm { level: each(Level.all), number: each(1, 9999) }
  tab = open_tab("/?storm={linked.name()}")
  drag_line(tab, 5, 5, 6, 3)
  tab.click("See the flash")
  expect tab.attribute(css(".bolt"), "d") == frame.path(Figure.of(linked.bolt().stretches).links)
}

test "leaving a storm that's under way asks first, and then leaves nothing of it behind" {
  tab = open_tab("/?storm=spark-1")
  drag_line(tab, 5, 5, 6, 3)
  click_at(tab, 1, 0)
  tab.click("Squall")
  tab.click("Keep playing")
  expect tab.address() == "/?storm=spark-1" and sketch(tab) == "M240 410L280 490"

  click_at(tab, 9, 9)
  tab.click("New storm")
  tab.click("Leave it")
  expect tab.address() != "/?storm=spark-1" and sketch(tab) == "" and tab.is_disabled("Undo")
  expect post_places(tab).is_empty() and tab.count(css(".trace-card, .ring, .anchor")) == 0
}

test "the question says what would be lost, of a storm or of a chase" {
  (address, question, loss) = each(
    ("/?storm=spark-1", "Leave this storm?", "Your posts and your sketch will be lost."),
    ("/?chase=1", "Leave this chase?", "Your posts, your sketches and your total will be lost."),
  )
  tab = open_tab(address)
  click_at(tab, 1, 4)
  tab.click("New storm")
  expect tab.is_visible(question) and tab.is_visible(loss)
}

test "the next level is offered for a score of 90, and not for 84" {
  (tip, points, verdict, offers) = each(
    (8, "84", "You caught its shape.", "Another Spark"),
    (6, "90", "Very nearly the bolt.", "Another Spark, Try a Squall"),
  )
  tab = open_tab("/?storm=spark-1")
  drag_line(tab, 11, 11, 8, 8)
  drag_line(tab, 8, 8, 9, 3)
  drag_line(tab, 9, 3, tip, 0)
  tab.click("See the flash")
  expect tab.texts(css(".points strong")) == [points] and tab.is_visible(verdict)
  expect tab.texts(css(".next button")).join(", ") == offers
}

const chase_button = css(".chase button")
const fresh_chase = "Storm 1 of 4, Spark, 6 posts left, Total 0"

test "leaving a chase between storms asks first, and then it starts afresh" {
  tab = open_tab("/?chase=1")
  click_at(tab, 1, 4)
  flash_short_line(tab)
  next_storm(tab)
  tab.click("New storm")
  expect tab.is_visible("Leave this chase?")
  tab.click("Keep playing")
  expect standing(tab) == "Storm 2 of 4, Squall, 5 posts left, Total 29"

  tab.click("Squall")
  tab.click("Leave it")
  expect tab.address().starts_with("/?storm=squall-") and standing(tab) == ""
  tab.visit("/?chase=1")
  expect standing(tab) == fresh_chase
}

test "each way out of a chase asks from its first post or line, and also just after a flash" {
  set_time_limit(120s)
  tab = open_tab("/?chase=1")
  match each(1..=3) {
    1 => click_at(tab, 1, 4)
    2 => drag_line(tab, 5, 5, 6, 3)
    else => flash_short_line(tab)
  }

  for button in ["New storm", css(".levels button:first-child"), "Supercell", chase_button] {
    tab.press_in(button, "enter")
    tab.press_in("Keep playing", "enter")
    expect tab.address() == "/?chase=1"
  }
}

test "an untouched chase is left without a question" {
  (button, dealt) =
    each(("New storm", "/?storm=spark-"), ("Spark", "/?storm=spark-"), ("Chase", "/?chase="))
  tab = open_tab("/?chase=2870")
  expect tab.texts(css("header [aria-pressed=true]")) == ["Chase"]
  tab.click(button)
  expect tab.address().starts_with(dealt) and not tab.address().ends_with("2870")
}

test "Chase asks before giving up a single round, and its link is to the chase" {
  tab = open_tab("/?storm=spark-1")
  click_at(tab, 1, 4)
  tab.click("Chase")
  expect tab.is_visible("Leave this storm?")
  tab.click("Leave it")
  expect standing(tab) == fresh_chase
  tab.click("Copy a link to this chase")
  expect tab.address().starts_with("/?chase=") and (tab.copied() else "").ends_with(tab.address())
  tab.visit("/?storm=spark-1")
  expect post_places(tab).is_empty()
}
