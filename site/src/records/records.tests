import test_tabs { css }
import ../page_helpers { open_game, text_of }
import ../rules/game { Game }
import ../rules/helpers { give, plain_school }

with test_tabs

test "the receipt adds up to the change in the till" {
  // Only one child is keen. She buys the one Peppermint, and then has two marbles to spare.
  var game = Game { ..Game(1), school: plain_school() }
  for seat in 1..60 { game.school.children[seat].cheer(-100) }
  give(edit game.school, 0, :cats_eye, 11)
  game.school.children[0].see(:cats_eye, 228)
  game.school.marbles.deliver(:peppermint, 1)
  game.shop.jar(:peppermint).price = 15
  game.shop.jar(:peppermint).is_kept_stocked = true
  game.shop.jar(:cats_eye).offer = 4
  tab = open_game(game)
  expect tab.count(css(".receipt")) == 0
  tab.click("Ring the bell")
  expect text_of(tab, ".receipt dt") == "1 sold | Buybacks | Restocking | Rent | For the week"
  expect text_of(tab, ".receipt dd") == "15¢ | −8¢ | −80¢ | −60¢ | −$1.33"
  expect text_of(tab, "#till") == "$3.67"
  expect text_of(tab, ".sold") == "0 sold last week | 0 sold last week | 1 sold last week"
  expect text_of(tab, ".stories") == "Nobody had a word to say about marbles."
}
