import test_tabs { css, wait }
import ./page_helpers { open_game, text_of }
import ./rules/calendar
import ./rules/game { Game }

with test_tabs

test "a rainy week is foretold, and has just two recesses" {
  week = List.filled_by(100, at => Size(at)).first_where(week => calendar.outlook(1, week) == :rain)
    else panic("it rains")
  tab = open_game(Game { ..Game(1), week })
  expect text_of(tab, "#caption") == "Coming up: Rain. There will be only two recesses."
  expect tab.count(css(".rain")) == 1
  tab.click("Watch")
  tab.click("Ring the bell")
  wait(5s)
  expect tab.has_text(css("#caption"), "Tuesday recess")
  wait(2s)
  expect tab.has_text(css("#caption"), "Coming up")
}

test "the outlook says what the grandparents give" {
  var game = Game(1)
  while game.outlook() != :visitors { game.week += 1 }
  expect text_of(open_game(game), "#caption")
    == "Coming up: Grandparents visit. Each child gets their usual allowance, and one more in full, however much they've saved."
}
