import test_tabs { css, open_tab, role }
import ./player {
  click_at, drag_line, draw_first_spark, flash_short_line, place_three_posts, sketch,
}

with test_tabs

test "the bolt is hidden until the flash, and a sketch that matches it scores 100" {
  tab = open_tab("/?storm=spark-1")
  place_three_posts(tab)
  expect tab.is_disabled("See the flash")
  draw_first_spark(tab)
  expect tab.count(css(".bolt")) == 0

  tab.click("See the flash")
  expect tab.attribute(css(".bolt"), "d") == sketch(tab)
  expect tab.texts(css(".points strong")) == ["100"] and tab.is_visible("That's the very bolt.")
  expect tab.attribute(css(".post-0 .sounding .core"), "d") == sketch(tab)
}

test "one right stretch is all on target, and finds part of the bolt" {
  tab = open_tab("/?storm=spark-1")
  flash_short_line(tab)

  // It's 424 m of a bolt of 1,675 m, and the next 150 m earns just under half: 29.4% in all.
  expect tab.texts(css(".sum")) == ["29% of the bolt found × 100% of your sketch on target"]
  expect tab.texts(css(".points strong")) == ["29"] and tab.is_visible("That one got away.")
  expect tab.attribute(css(".bolt"), "d")
    == "M280 610L320 570M320 570L360 530M360 610L400 490M360 530L400 490"
      + "M360 290L400 490M360 290L400 250M400 250L440 210M440 210L480 170"
}

test "after the flash, nothing changes the sketch or its score" {
  tab = open_tab("/?storm=spark-1")
  click_at(tab, 11, 11)
  click_at(tab, 8, 8)
  tab.click("See the flash")
  drawn = sketch(tab)
  click_at(tab, 9, 3)
  drag_line(tab, 8, 8, 9, 3)
  tab.press("ctrl+z")
  tab.press("e")
  click_at(tab, 8, 8)
  expect sketch(tab) == drawn and tab.texts(css(".points strong")) == ["29"]
  expect tab.count(css(".anchor")) == 0 and tab.count(role(:button, "See the flash")) == 0
}
