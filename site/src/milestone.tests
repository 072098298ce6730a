import test_tabs { css, wait }
import ./page_helpers { open_game, text_of }
import ./rules/child { Child }
import ./rules/game { Game }
import ./rules/helpers { give, plain_school }

with test_tabs

test "summer says who left with what, and waits through a reload" {
  var game = Game { ..Game(1), school: plain_school(), week: 11 }
  for (seat, marbles) in [(4, 7), (9, 12)] {
    game.school.children[seat] = Child(game.school.children[seat].nature, 6, 0)
    give(edit game.school, seat, :clay, marbles)
  }

  for edit child in game.school.children { child.cheer(-100) }
  tab = open_game(game)
  tab.click("Ring the bell")
  tab.reload()
  expect tab.has_text(css("dialog"), "taken 19 marbles with them. Child 9 had the most, with 12.")
  tab.click("Begin year 2")
  expect tab.count(css("dialog")) == 0 and tab.is_visible("Year 2 · Autumn")
}

test "an empty yard gets two warnings, and then the shop closes" {
  tab = open_game(Game { ..Game(1), school: plain_school() })
  for weeks in ["2 weeks", "1 week"] {
    tab.type("Clay price", "99")
    tab.type("Cat's Eye price", "99")
    tab.click("Ring the bell")
    expect text_of(tab, "#advice").contains("You have {weeks} to")
  }

  tab.click("Ring the bell")
  expect text_of(tab, "#milestone") == "The craze is over"
  expect tab.has_text(css("dialog"), "closes after 3 weeks, with $3.20 in the till")
  tab.click("Look around")
  expect tab.is_disabled("Order 30 Clay for 60¢")
    and tab.count(css(".bell", text: "Ring the bell")) == 0
  tab.click("Try again")
  expect tab.is_visible("Week 1 of 12") and not tab.is_disabled("Order 30 Clay for 60¢")
}

test "closing in debt comes ahead of the summer" {
  var game = Game { ..Game(1), week: 23, weeks_in_debt: 2 }
  game.shop.till = -9000
  tab = open_game(game)
  tab.click("Ring the bell")
  expect text_of(tab, "#milestone") == "The landlord has the keys"
  expect tab.has_text(css("dialog"), "after 2 school years,")
}

test "the emporium is celebrated once, and the game goes on" {
  var game = Game { ..Game(1), week: 49 }
  (game.shop.premises, game.shop.till) = (:parlor, 9500)
  tab = open_game(game)
  tab.click("Grow")
  tab.click("Move in for $90.00")
  expect tab.has_text(css("dialog"), "It took you 4 school years and 1 week")
  tab.click("Keep the craze going")
  tab.click("Jars")
  tab.click("Order 4 Dragon's Eye for $1.00")
  expect tab.count(css("dialog")) == 0 and text_of(tab, "#till") == "$4.00"
}

test "a card that was opened during the year's last week closes for the summer" {
  tab = open_game(Game { ..Game(1), week: 11 })
  tab.click("Watch")
  tab.click("Ring the bell")
  tab.click(css(".pupil:has(.crown)"))
  wait(3s)
  expect tab.count(css("#standing")) == 1
  wait(1m)
  expect tab.count(css("#standing")) == 0 and tab.is_visible("Begin year 2")
}
