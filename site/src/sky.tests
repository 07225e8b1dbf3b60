import test_tabs { css, open_tab }
import ./player { click_at }

with test_tabs

test "a click beside the cloud places a post, until they've all been used" {
  tab = open_tab("/")
  click_at(tab, 10, 5)
  expect tab.count(css("#posts .mast")) == 0
  click_at(tab, 1, 0)
  click_at(tab, 1, 0)
  click_at(tab, 19, 4)
  click_at(tab, 10, 14)
  click_at(tab, 0, 8)
  expect tab.texts(css("#posts .mast")) == ["A", "B", "C"]
  expect tab.attribute(css("#posts .mast.post-1"), "transform") == "translate(800 450)"
}
