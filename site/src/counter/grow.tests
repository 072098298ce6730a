import test_tabs
import ../page_helpers { open_game, text_of }
import ../rules/helpers { new_game_at }

with test_tabs

test "moving in costs its price, and brings two new jars" {
  tab = open_game(new_game_at(:counter, till: 2050))
  tab.click("Grow")
  tab.click("Move in for $20.00")
  expect text_of(tab, "#till") == "50¢" and text_of(tab, ".sign-text") == "Marble Shelves"
  expect tab.is_disabled("Move in for $40.00")
  tab.click("Jars")
  expect text_of(tab, ".jars h3") == "Clay | Cat's Eye | Peppermint | Bluebottle | Bumblebee"
}
