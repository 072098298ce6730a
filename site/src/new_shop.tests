// Starting over, and trying again once a shop has closed.
import test_tabs { css, open_tab, wait }
import ./page_helpers { open_game, store_save, text_of }
import ./rules/game { Game }
import ./rules/helpers { new_game_at }
import ./rules/shop { Premises }
import ./saved { save_of }

with test_tabs

test "starting over asks first, and works in the middle of a week" {
  tab = open_tab("/")
  tab.click("Order 10 Peppermint for 80¢")
  tab.click("Start over")
  tab.press("escape")
  expect text_of(tab, "#till") == "$4.20"
  tab.click("Ring the bell")
  tab.click("Start over")
  tab.click("Open a new shop")
  wait(1m)
  expect text_of(tab, "#till") == "$5.00" and tab.is_visible("Week 1 of 12")
}

test "however a new shop is opened, nothing of the old one is left on the page or in the cup's form" {
  // A new shop has no jar for a Galaxy, and a form that's out of sight has to be cleared too.
  (premises, prize, drawer) =
    each((Premises.emporium, "Galaxy", "Playground"), (Premises.counter, "Peppermint", "Jars"))
  (tab, other) = (open_game(new_game_at(premises)), open_tab("/"))
  tab.click("Playground")
  tab.type("Tournament", "Beginners' Cup")
  tab.type("Prize", prize)
  for it in ["Best-of-three final", drawer, "Children"] { tab.click(it) }
  tab.type("Find a child", "a")
  wait(1s)
  is_from_other_tab = each(false, true)
  if is_from_other_tab { tab.click(css(".pupil:has(.crown)")) }
  starter = if is_from_other_tab { other } else { tab }
  starter.click("Start over")
  starter.click("Open a new shop")
  shown = tab.screen()

  tab.click("Playground")
  expect tab.value("Tournament") == "open" and tab.value("Prize") == "cats_eye"
  expect not tab.is_checked("Best-of-three final") and not tab.is_disabled("Sponsor it for 75¢")
  tab.reload()
  expect shown == tab.screen()
}

test "trying again in a tab that's out of date doesn't wipe the shop that has opened since" {
  tab = open_game(Game { ..Game(1), quiet_weeks: 3 })
  newer = save_of(Game { ..Game(2), week: 40 })
  store_save(tab, newer, is_heard: false)
  tab.click("Try again")
  expect tab.is_visible("Year 4 · Winter")
  tab.reload()
  expect tab.is_visible("Year 4 · Winter")
}
