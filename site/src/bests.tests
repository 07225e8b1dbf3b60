import test_tabs { BrowserTab, css, open_blank_tab, open_tab }
import ./player { click_at, drag_line, draw_first_spark, draw_second_spark, flash_short_line }
import ./storm

with test_tabs

const warning = "You've seen this bolt before, so this doesn't count toward your best."

// The round's score, whether its result says that it doesn't count, and the best at Spark.
fn outcome(tab: BrowserTab) -> (Text, Bool, Text) {
  (
    tab.texts(css(".points strong")).join(""),
    tab.is_visible(warning),
    tab.texts(css(".levels button:first-child small")).join(""),
  )
}

fn flash_for_100(tab: BrowserTab) {
  draw_first_spark(tab)
  tab.click("See the flash")
}

fn flash_a_scribble(tab: BrowserTab) {
  drag_line(tab, 4, 0, 4, 1)
  tab.click("See the flash")
}

test "a level's best score is kept, and a worse one doesn't replace it" {
  levels = css(".levels button")
  tab = open_tab("/?storm=spark-1")
  flash_short_line(tab)
  expect tab.texts(levels) == ["Spark best 29", "Squall", "Tempest", "Supercell"]
  expect tab.texts(css(".next button")) == ["Another Spark"]

  other = open_tab("/?storm=spark-2")
  draw_second_spark(other)
  other.click("See the flash")
  other.click("Try a Squall")
  expect other.address().starts_with("/?storm=squall-") and other.count(css(".bolt")) == 0

  tab.click("Another Spark")
  drag_line(tab, 4, 11, 5, 11)
  tab.click("See the flash")
  tab.reload()
  expect tab.texts(levels) == ["Spark best 100", "Squall", "Tempest", "Supercell"]
}

test "of two tabs that have a storm open, only the first to flash counts, even after a reload" {
  earlier = open_tab("/?storm=spark-1")
  later = open_tab("/?storm=spark-1")
  (first, second) = if each(true, false) { (earlier, later) } else { (later, earlier) }
  flash_short_line(first)
  expect outcome(first) == ("29", false, "best 29")
  flash_for_100(second)
  expect outcome(second) == ("100", true, "best 29")
  expect outcome(first) == ("29", false, "best 29")

  first.reload()
  second.reload()
  expect outcome(first) == ("29", false, "best 29")
  expect outcome(second) == ("100", true, "best 29")
}

test "a storm that's given up unflashed still counts" {
  tab = open_tab("/?storm=spark-1")
  flash_short_line(tab)
  tab.visit("/?storm=spark-2")
  click_at(tab, 1, 4)
  tab.click("New storm")
  tab.click("Leave it")
  tab.visit("/?storm=spark-2")
  draw_second_spark(tab)
  tab.click("See the flash")
  expect outcome(tab) == ("100", false, "best 100")
}

test "a storm stays seen after its round is gone, and only in that browser" {
  tab = open_tab("/?storm=spark-1")
  flash_short_line(tab)
  tab.press_in("Another Spark", "enter")
  tab.visit("/?storm=spark-1")
  flash_for_100(tab)
  expect outcome(tab) == ("100", true, "best 29")

  friend = open_tab("/?storm=spark-1", browser: "friend")
  flash_for_100(friend)
  expect outcome(friend) == ("100", false, "best 100")
}

test "a flash elsewhere uses up a storm, even if this tab was asleep and didn't hear of it" {
  tab = open_tab("/?storm=spark-1")
  tab.store(:local, "seen", `[{"level": "spark", "number": 1}]`, is_heard: false)
  flash_for_100(tab)
  expect outcome(tab) == ("100", true, "")
}

test "seeing a storm doesn't use up the one with its number at another level" {
  tab = open_tab("/?storm=squall-1")
  flash_a_scribble(tab)
  tab.visit("/?storm=spark-1")
  flash_short_line(tab)
  expect outcome(tab) == ("29", false, "best 29")
}

test "a best score and a flash from before storms were remembered stay, and the storm is unseen" {
  tab = open_blank_tab()
  tab.store(:local, "bests", `[{"level": "spark", "points": 29}]`)
  tab.store(
    :session,
    "rounds",
    `{"all": [{"storm": {"level": "spark", "number": 1}, "posts": [], "has_flashed": true, "lines": [{"from": {"x": 8, "y": 8}, "to": {"x": 11, "y": 11}}]}]}`,
  )
  tab.visit("/?storm=spark-1")
  expect outcome(tab) == ("29", false, "best 29")

  other = open_tab("/?storm=spark-1")
  flash_for_100(other)
  expect outcome(other) == ("100", false, "best 100")
}

test "a flash that couldn't be saved still scores, and leaves its storm unseen" {
  tab = open_tab("/?storm=spark-1")
  tab.set_storage_full(true)
  flash_short_line(tab)
  expect tab.texts(css(".points strong")) == ["29"] and not tab.is_visible(warning)
  tab.close()

  other = open_tab("/?storm=spark-1")
  other.set_storage_full(false)
  flash_for_100(other)
  expect outcome(other) == ("100", false, "best 100")
}

test "a storm that's remembered doesn't count, even once the browser's storage is full" {
  flash_short_line(open_tab("/?storm=spark-1"))
  tab = open_tab("/?storm=spark-1")
  tab.set_storage_full(true)
  flash_for_100(tab)
  expect outcome(tab) == ("100", true, "best 29")
}

test "a tab that has failed to save doesn't wipe out what other tabs have flashed since" {
  tab = open_tab("/?storm=squall-1")
  tab.set_storage_full(true)
  flash_a_scribble(tab)
  tab.set_storage_full(false)
  flash_short_line(open_tab("/?storm=spark-1"))

  tab.press_in("Another Squall", "enter")
  flash_a_scribble(tab)
  tab.visit("/?storm=spark-1")
  flash_for_100(tab)
  expect outcome(tab) == ("100", true, "best 29")
}

test "tabs that take turns with two storms each remember the other's flash" {
  set_time_limit(120s)
  tabs = [1, 2, 1, 2].map(number => open_tab("/?storm=spark-{number}"))
  drag_line(tabs[0], 11, 11, 8, 8)
  drag_line(tabs[1], 16, 0, 16, 1)
  draw_first_spark(tabs[2])
  draw_second_spark(tabs[3])
  for tab in tabs { tab.click("See the flash") }
  expect tabs.map(tab => outcome(tab)) == [
    ("29", false, "best 29"),
    ("0", false, "best 29"),
    ("100", true, "best 29"),
    ("100", true, "best 29"),
  ]
}

test "a browser has room to remember all 39,996 storms" {
  set_time_limit(120s)
  all = Level.all.flat_map(level => List.filled_by(storm.last_number, i => Storm {
    level,
    number: i + 1,
  }))

  tab = open_blank_tab()
  tab.store(:local, "seen", json.encode(all[1..].list()))
  tab.visit("/")
  flash_short_line(tab)
  expect tab.address() == "/?storm=spark-1" and outcome(tab) == ("29", false, "best 29")
  expect json.decode<Set<Storm>>(tab.stored(:local, "seen") else "").size == 39_996
}
