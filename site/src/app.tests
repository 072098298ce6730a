import test_tabs { css, open_tab, wait }

with test_tabs

test "the yard has sixty children, and the bar counts what they're doing" {
  tab = open_tab("/")
  players = tab.count(css(".pupil[data-pose=shooting]"))
  expect tab.count(css(".pupil")) == 60 and tab.count(css(".crown")) == 1
  expect tab.texts(css("#players")) == ["{players} playing"]
  expect tab.texts(css("#idlers")) == ["0 bored · {60 - players} jumping rope"]
}

test "the bell plays a week, a scene at a time" {
  tab = open_tab("/")
  tab.click("Ring the bell")
  expect tab.has_text(css("#caption"), "The shop opens") and tab.is_visible("Week 1 of 12")
  wait(2300ms)
  expect tab.has_text(css("#caption"), "Monday recess") and tab.count(css(".toss")) > 10
  wait(9s)
  expect tab.is_visible("Week 2 of 12") and tab.is_visible("Ring the bell")
}

test "skipping ahead ends the week once, and the next can start at once" {
  tab = open_tab("/")
  tab.click("Ring the bell")
  tab.click("Skip ahead")
  expect tab.is_visible("Week 2 of 12")
  tab.click("Ring the bell")
  wait(1m)
  expect tab.is_visible("Week 3 of 12")
}

test "at the instant pace there's nothing to wait for" {
  tab = open_tab("/")
  tab.click("Instant")
  for _ in 0..4 { tab.click("Ring the bell") }
  expect tab.is_visible("Week 5 of 12") and tab.is_visible("Year 1 · Winter")
}
