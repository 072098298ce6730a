import test_tabs { css, open_tab }

with test_tabs

test "the yard has sixty children, and one of them is crowned" {
  tab = open_tab("/")
  expect tab.count(css(".pupil")) == 60 and tab.count(css(".crown")) == 1
}
