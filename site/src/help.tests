import test_tabs { css, open_tab }

with test_tabs

test "the help opens and closes" {
  tab = open_tab("/")
  tab.click("How to play")
  expect tab.has_text(css("dialog"), "anyone they've beaten 3 times")
  expect tab.has_text(css("dialog"), "commission one a year: 24 numbered marbles")
  tab.click("Back to the shop")
  expect tab.count(css("dialog")) == 0
}
