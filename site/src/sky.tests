import test_tabs { open_tab }
import ./player { click_at, place_three_posts, post_places }

with test_tabs

test "a click beside the cloud places a post, until they've all been used" {
  tab = open_tab("/")
  click_at(tab, 10, 5)
  expect post_places(tab).is_empty()
  click_at(tab, 1, 0)
  click_at(tab, 1, 0)
  click_at(tab, 19, 4)
  click_at(tab, 10, 14)
  click_at(tab, 0, 8)
  expect post_places(tab) == [(1, 0), (19, 4), (10, 14)]
}

test "a Supercell allows only two posts" {
  tab = open_tab("/?storm=supercell-7")
  place_three_posts(tab)
  expect post_places(tab) == [(1, 0), (19, 0)]
}
