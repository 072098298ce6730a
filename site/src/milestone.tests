import test_tabs { css, wait }
import ./page_helpers { open_game, store_save, stored_save, text_of }
import ./rules/game { Game }
import ./rules/helpers {
  aim_for_worth, bore, bored_game, game_before_cass_leaves, game_with_editions, give, new_game_at,
  plain_game, remake_child,
}

with test_tabs

test "summer says who left with what, and waits through a reload" {
  var game = bored_game(week: 11)
  for (seat, marbles) in [(4, 7), (9, 12)] {
    remake_child(edit game.school, seat, grade: 6)
    give(edit game.school, seat, :clay, marbles)
  }

  tab = open_game(game)
  tab.click("Ring the bell")
  tab.reload()
  expect tab.has_text(css("dialog"), "taken 19 marbles with them. Child 9 had the most, with 12.")
  tab.click("Begin year 2")
  expect tab.count(css("dialog")) == 0 and tab.is_visible("Year 2 · Autumn")
}

test "an empty yard gets two warnings, and then the shop closes" {
  tab = open_game(plain_game())
  for weeks in ["2 weeks", "1 week"] {
    tab.type("Clay price", "99")
    tab.type("Cat's Eye price", "99")
    tab.click("Ring the bell")
    expect text_of(tab, "#advice").contains("You have {weeks} to")
  }

  tab.click("Ring the bell")
  expect text_of(tab, "#milestone") == "The craze is over"
  expect tab.has_text(css("dialog"), "closes after 3 weeks, with $3.20 in the till")
  tab.click("Look around")
  expect tab.is_disabled("Order 30 Clay for 60¢")
    and tab.count(css(".bell", text: "Ring the bell")) == 0
  tab.click("Try again")
  expect tab.is_visible("Week 1 of 12") and not tab.is_disabled("Order 30 Clay for 60¢")
}

test "a shop in debt gets its last warning, and then closes while the craze goes on" {
  var game = Game { ..plain_game(week: 12), weeks_in_debt: 2 }
  for seat in 0..60 { give(edit game.school, seat, :clay, 12) }
  game.shop.till = -45
  tab = open_game(game)
  expect text_of(tab, "#advice")
    == "You're behind with the rent, and have 1 week to catch up. Sell what's in the jars, cheaply if you must."
  tab.click("Ring the bell")
  expect tab.texts(css("dialog p")).last()
    == "Your Corner Counter closes after 1 school year and 1 week, with −$1.05 in the till."
  tab.click("Look around")
  expect text_of(tab, "#caption") == "The shop has closed."
  expect text_of(tab, "#advice") == "The shutters are down. Shall we try another corner?"
}

test "closing in debt comes ahead of the summer" {
  var game = Game { ..Game(1), week: 23, weeks_in_debt: 2 }
  game.shop.till = -9000
  tab = open_game(game)
  tab.click("Ring the bell")
  expect text_of(tab, "#milestone") == "The landlord has the keys"
  expect tab.has_text(css("dialog"), "after 2 school years,")
}

test "the emporium is celebrated once, and the game goes on" {
  tab = open_game(new_game_at(:parlor, till: 9500, week: 49))
  tab.click("Grow")
  tab.click("Move in for $90.00")
  expect tab.has_text(css("dialog"), "It took you 4 school years and 1 week")
  tab.click("Keep the craze going")
  tab.click("Jars")
  tab.click("Order 4 Dragon's Eye for $1.00")
  expect tab.count(css("dialog")) == 0 and text_of(tab, "#till") == "$4.00"
}

test "a card that was opened during the year's last week closes for the summer" {
  tab = open_game(Game { ..Game(1), week: 11 })
  tab.click("Watch")
  tab.click("Ring the bell")
  tab.click(css(".pupil:has(.crown)"))
  wait(3s)
  expect tab.count(css("#standing")) == 1
  wait(1m)
  expect tab.count(css("#standing")) == 0 and tab.is_visible("Begin year 2")
}

test "a Classic's dialog comes before the summer's, even with a reload between them" {
  tab = open_game(game_before_cass_leaves(false))
  expect tab.count(css(".yard .rosette")) == 0
  tab.click("Ring the bell")
  expect text_of(tab, "#milestone") == "Moonstone is a Classic!"
  tab.click("Hang the rosette")
  tab.reload()
  tab.click("Begin year 2")
  expect tab.count(css("dialog")) == 0
    and tab.count(css(".yard .rosette[data-kind=moonstone]")) == 1
}

// It's a year's last week. Firefly is Lost, the other four are Classics, and Phoenix is about to
// have its seventh good week.
pub fn game_before_the_last_classic() -> Game {
  var game = Game { ..game_with_editions(:phoenix, 11), good_weeks: [2, 1, 4, 5, 6, 6] }
  give(edit game.school, 0, :firefly, 11)
  game.school.marbles.carry_off(0, "Carmen")
  remake_child(edit game.school, 20, grade: 6)
  for seat in 0..14 { give(edit game.school, seat, :phoenix, 1) }
  aim_for_worth(edit game, :phoenix, 36)
  game
}

test "the last Classic, the tally and the summer come in turn, and the tally never comes again" {
  set_time_limit(120s)
  (tab, key) = (open_game(game_before_the_last_classic()), each("enter", "escape"))
  tab.click("Ring the bell")
  for title in [
    "Phoenix is a Classic!",
    "You made 5 Classics out of 6",
    "School's out for summer",
  ] {
    expect text_of(tab, "#milestone") == title
    tab.press(key)
  }

  expect tab.count(css(".yard .rosette")) == 5 and tab.count(css("[data-kind=firefly]")) == 0
  expect tab.is_focused("Ring the bell")
  tab.reload()
  tab.click("Ring the bell")
  expect tab.count(css("dialog")) == 0 and tab.is_visible("Week 2 of 12")
}

test "two Classics in a week both get a dialog, and a last edition that's Lost brings the tally" {
  var game = Game { ..game_with_editions(:phoenix, 11), good_weeks: [1, 2, 4, 5, 6, 0] }
  bore(edit game.school, to: 40)
  for seat in 0..14 {
    give(edit game.school, seat, :moonstone, 1)
    give(edit game.school, seat, :firefly, 1)
  }

  remake_child(edit game.school, 20, grade: 6)
  give(edit game.school, 20, :phoenix, 11)
  tab = open_game(game)
  tab.click("Ring the bell")
  for title in [
    "Moonstone is a Classic!",
    "Firefly is a Classic!",
    "You made 5 Classics out of 6",
  ] {
    expect text_of(tab, "#milestone") == title
    tab.press("escape")
  }

  expect tab.is_visible("Begin year 2")
}

test "a shop that closes shows only its closing" {
  var game = Game { ..game_before_the_last_classic(), weeks_in_debt: 2 }
  game.shop.till = -9000
  tab = open_game(game)
  tab.click("Editions")
  tab.click("Ring the bell")
  tab.click("Look around")
  expect tab.count(css("dialog")) == 0
  tab.click("Try again")
  expect tab.count(css(".rosette, .standing")) == 0 and tab.is_visible("Week 1 of 12")
}

test "a tab that's out of date doesn't dismiss a dialog that hasn't been read" {
  tab = open_game(game_before_the_last_classic())
  tab.click("Ring the bell")
  at_the_classic = stored_save(tab)
  tab.click("Hang the rosette")
  at_the_tally = stored_save(tab)
  store_save(tab, at_the_classic)
  store_save(tab, at_the_tally, is_heard: false)
  tab.click("Hang the rosette")
  expect text_of(tab, "#milestone") == "You made 5 Classics out of 6"
}
