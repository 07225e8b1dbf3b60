import test_tabs { css, open_tab, role }
import ./player { click_at }

test "each example sounds as its title says" {
  claps = Lesson.all.map(lesson => hear(lesson.figure(), post).claps().size)
  expect claps == [1, 2, 4]
  expect hear(Lesson.end_on.figure(), post).levels[35..81].all(level => level is 8 | 9)
}

test "the examples play on the first screen, and later from the help" with test_tabs {
  tab = open_tab("/")
  tab.click("Listen: End on, it rumbles")
  expect tab.count(css(".ring")) == 1 and tab.count(css(".lesson.post-1 .ring")) == 1
  click_at(tab, 1, 0)
  expect tab.count(css(".lesson")) == 0

  tab.click("How to play")
  tab.click("Listen: Broadside, it claps")
  expect tab.count(css(".ring")) == 1 and tab.count(css("dialog .ring")) == 1
  tab.click("Close")
  expect tab.count(role(:dialog)) == 0
}
