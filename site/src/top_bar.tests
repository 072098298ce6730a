import test_tabs { BrowserTab, css, open_tab, wait }
import ./page_helpers { open_game, stored_game, stored_save, text_of }
import ./rules/game { Game }
import ./rules/helpers { bore, give, plain_game }

with test_tabs

test "the yard has sixty children, and the bar counts what they're doing" {
  tab = open_tab("/")
  players = tab.count(css(".pupil[data-pose=shooting]"))
  expect tab.count(css(".pupil")) == 60 and tab.count(css(".crown")) == 1
  expect tab.texts(css("#players")) == ["{players} playing"]
  expect tab.texts(css("#idlers")) == ["0 bored · {60 - players} jumping rope"]
}

test "the meter is split as the school is" {
  var game = plain_game()
  for seat in 0..21 { give(edit game.school, seat, :clay, 1) }
  bore(edit game.school, to: 6)
  tab = open_game(game)
  for (pastime, percent) in [("marbles", 25), ("comics", 10), ("rope", 65)] {
    expect (tab.attribute(css(".at-{pastime}"), "style") else "").contains(" {percent}%")
  }
}

test "the bell plays a week, a scene at a time" {
  tab = open_tab("/")
  tab.click("Ring the bell")
  expect tab.has_text(css("#caption"), "The shop opens") and tab.is_visible("Week 1 of 12")
  wait(2300ms)
  expect tab.has_text(css("#caption"), "Monday recess") and tab.count(css(".toss")) > 10
  wait(9s)
  expect tab.is_visible("Week 2 of 12") and tab.is_visible("Ring the bell")
}

test "skipping ahead ends the week once, and the next can start after the bell's pause" {
  tab = open_tab("/")
  tab.click("Ring the bell")
  tab.click("Skip ahead")
  expect tab.is_visible("Week 2 of 12")
  wait(500ms)
  tab.click("Ring the bell")
  wait(1m)
  expect tab.is_visible("Week 3 of 12")
}

test "at the instant pace there's nothing to wait for" {
  tab = open_tab("/")
  tab.click("Instant")
  for _ in 0..4 { tab.click("Ring the bell") }
  expect tab.is_visible("Week 5 of 12") and tab.is_visible("Year 1 · Winter")
}

test "the bell keeps the focus, so Enter plays week after week" {
  tab = open_tab("/")
  tab.click("Ring the bell")
  for _ in 0..3 {
    wait(500ms)
    tab.press("enter")
  }

  expect tab.is_visible("Week 3 of 12") and tab.is_focused("Ring the bell")
}

fn ring_for_week_six(pace: Str) -> BrowserTab {
  tab = open_game(Game { ..Game(1), week: 5 })
  tab.click(pace)
  tab.click("Ring the bell")
  tab
}

test "a second press on Skip ahead leaves the next week unplayed, and the bell keeps the focus" {
  (tab, is_by_key) = (ring_for_week_six("Watch"), each(false, true))
  week_six = stored_save(tab)
  if is_by_key {
    for _ in 0..2 { tab.press("enter") }
  } else {
    tab.double_click("Skip ahead")
  }

  wait(1m)
  expect text_of(tab, "#date") == "Week 7 of 12" and tab.is_focused("Ring the bell")
  expect stored_save(tab) == week_six and tab.count(css(".receipt")) == 1
  shown = tab.screen()
  tab.reload()
  expect tab.screen() == shown
}

test "when the last scene ends by itself, the bell can't be rung for half a second" {
  (delay, date) = each((400ms, "Week 7 of 12"), (600ms, "Week 8 of 12"))
  tab = ring_for_week_six("Watch")
  while tab.is_visible("Skip ahead") { wait(50ms) }
  wait(delay)
  tab.click("Ring the bell")
  wait(1m)
  expect text_of(tab, "#date") == date
}

test "at the Instant pace, two quick presses play two weeks" {
  tab = ring_for_week_six("Instant")
  tab.click("Ring the bell")
  expect stored_game(tab).week == 7
}

// Each way in which "Skip ahead" can turn back to "Ring the bell".
type Turn = skipped | played_out | hurried | moved_elsewhere | started_over

fn bring_about(tab: BrowserTab, turn: Turn) {
  match turn {
    :skipped => tab.click("Skip ahead")
    :played_out => {}
    :hurried => tab.click("Instant")
    :moved_elsewhere => open_tab("/").click("Raise Clay price")
    :started_over => for button in ["Start over", "Open a new shop"] { tab.click(button) }
  }

  while tab.is_visible("Skip ahead") { wait(100ms) }
}

type Way = pointer | enter | space

fn press_bell(tab: BrowserTab, way: Way) {
  if way == :pointer { tab.click(css(".bell")) } else { tab.press_in(css(".bell"), way.name) }
}

test "however the bell comes back, a press plays a week just when half a second has passed" {
  set_time_limit(120s)
  tab = ring_for_week_six("Brisk")
  bring_about(tab, each(Turn.all))
  tab.click(each("Watch", "Instant"))
  week = stored_game(tab).week
  for delay in [250ms, 249ms, 1ms] {
    for way in Way.all { press_bell(tab, way) }
    wait(delay)
    expect stored_game(tab).week == week and tab.is_focused("Ring the bell")
  }

  press_bell(tab, each(Way.all))
  expect stored_game(tab).week == week + 1
}
