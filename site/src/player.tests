// What page tests do to the page, in the grid's own terms.
import test_tabs { BrowserTab, css }

pub fn point_to(tab: BrowserTab, x: Int, y: Int) {
  tab.point_at(css("#sky"), 40.0 + 40.0 * F64(x), 610.0 - 40.0 * F64(y))
}

pub fn click_at(tab: BrowserTab, x: Int, y: Int) {
  point_to(tab, x, y)
  tab.pointer_down()
  tab.pointer_up()
}
