// What page tests do to the page, in the grid's own terms.
import test_tabs { BrowserTab, css }

pub fn point_to(tab: BrowserTab, x: Int, y: Int) {
  tab.point_at(css("#sky"), 40.0 + 40.0 * F64(x), 610.0 - 40.0 * F64(y))
}

pub fn click_at(tab: BrowserTab, x: Int, y: Int) {
  point_to(tab, x, y)
  tab.pointer_down()
  tab.pointer_up()
}

pub fn place_three_posts(tab: BrowserTab) {
  click_at(tab, 1, 0)
  click_at(tab, 19, 0)
  click_at(tab, 14, 13)
}

// Reads a number from an attribute of the one element that matches.
pub fn number(tab: BrowserTab, selector: Str, name: Str) -> F64 {
  tab.attribute(css(selector), name)?.to_float() else panic("{selector} has no number in {name}")
}
