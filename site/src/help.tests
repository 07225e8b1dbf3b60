import test_tabs { css, open_tab }

with test_tabs

test "Help explains the chase" {
  tab = open_tab("/")
  tab.click("How to play")
  expect tab.has_text(
    css("dialog"),
    "A chase is four storms, one of each level, on only six posts.",
  )
}

test "Help explains the take-back, and that a chase has none" {
  tab = open_tab("/")
  tab.click("How to play")
  expect tab.has_text(css("dialog"), "Once a round, before the flash, Take back")
  expect tab.has_text(css("dialog"), "is spent for good, with no take-back")
}
