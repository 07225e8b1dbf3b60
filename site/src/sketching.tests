import test_tabs { open_tab }
import ./player { drag_line, sketch }

with test_tabs

test "Undo and Redo step through lines and Clear, and skip a line that added nothing" {
  tab = open_tab("/")
  expect tab.is_disabled("Undo") and tab.is_disabled("Redo") and tab.is_disabled("Clear the sketch")
  drag_line(tab, 5, 5, 6, 3)
  drag_line(tab, 6, 3, 5, 5)
  tab.click("Clear the sketch")
  expect sketch(tab) == ""
  tab.press("ctrl+z")
  expect sketch(tab) == "M240 410L280 490"
  tab.click("Undo")
  expect sketch(tab) == "" and tab.is_disabled("Undo")
  tab.click("Redo")
  expect sketch(tab) == "M240 410L280 490"
}

test "Ctrl+Z undoes a line, and Ctrl+Shift+Z brings it back" {
  tab = open_tab("/?storm=spark-1")
  drag_line(tab, 11, 11, 8, 8)
  tab.press("ctrl+z")
  expect sketch(tab) == "" and tab.is_enabled("Redo")
  tab.press("ctrl+shift+z")
  expect sketch(tab) == "M360 290L400 250M400 250L440 210M440 210L480 170"
  expect tab.is_disabled("Redo")
}
