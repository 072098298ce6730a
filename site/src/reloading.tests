// A reload or a second tab brings back the latest game.
import test_tabs { css, open_tab, wait }
import ./money { money }
import ./page_helpers { open_game, stored_game, text_of }
import ./rules/decision { carry_out }
import ./rules/game { Game }
import ./rules/shopkeepers { play_carefully_until }

with test_tabs

test "a reload keeps the shop and the pace" {
  tab = open_tab("/")
  tab.click("Brisk")
  tab.click("Order 10 Peppermint for 80¢")
  tab.click("Raise Clay price")
  before = tab.screen()
  tab.reload()
  expect tab.screen() == before and text_of(tab, "#till") == "$4.20"
}

test "a reload in the middle of a week neither loses it nor plays it twice" {
  tab = open_tab("/")
  tab.click("Ring the bell")
  wait(3s)
  tab.reload()
  wait(1m)
  expect tab.is_visible("Week 2 of 12") and tab.is_visible("Ring the bell")
}

test "two tabs run the same shop, even while one of them is showing a week" {
  (first, second) = (open_tab("/"), open_tab("/"))
  first.click("Order 10 Peppermint for 80¢")
  second.click("Order 30 Clay for 60¢")
  expect text_of(first, "#till") == "$3.60"
  first.click("Ring the bell")
  second.click("Ring the bell")
  wait(1m)
  expect first.is_visible("Week 3 of 12") and text_of(first, ".count") == text_of(second, ".count")
}

test "a shop in its sixth year is read back whole, and plays on as the rules say" {
  set_time_limit(120s)
  var game = Game(2)
  play_carefully_until(edit game, 66)
  tab = open_game(game)
  tab.click("Ring the bell")
  _ = game.play_week()
  expect text_of(tab, "#till") == money(game.shop.till)
  sizes = game.school.marbles.pouches().map(pouch => pouch.total()).filter(size => size > 0)
  expect tab.texts(css(".count")) == sizes.map(size => "{size}")
  tab.click("Raise Clay price")
  expect tab.value("Clay price") == "{game.shop.jar(:clay).price + 1}"
}

test "the game goes on when the browser has no room to save it" {
  tab = open_tab("/")
  tab.click("Instant")
  tab.set_storage_full(true)
  tab.click("Order 10 Peppermint for 80¢")
  expect text_of(tab, "#till") == "$4.20"
  for _ in 0..2 { tab.click("Ring the bell") }
  expect tab.is_visible("Week 3 of 12")
}

test "the page changes the game just as the rules do, through a summer and a reload" {
  var game = Game { ..Game(3), week: 10 }
  tab = open_game(game)
  for _ in 0..3 {
    tab.click("Order 30 Clay for 60¢")
    carry_out(edit game, :order_box(:clay))
    tab.click("Ring the bell")
    _ = game.play_week()
    if tab.count(css("dialog")) > 0 { tab.press("escape") }
    tab.reload()
    expect stored_game(tab) == game
  }
}
