import test_tabs { css }
import ../page_helpers { open_game, text_of }
import ../rules/helpers { game_with_a_seller, give, plain_game }
import ../rules/kinds { Kind }

with test_tabs

test "the offer that's quoted for a kind allows for what its sellers would sooner part with" {
  // She can spare two marbles. Both kinds are worth 12¢ to her, and Clay already fetches 20¢.
  var game = plain_game()
  for kind in [Kind.clay, :cats_eye] {
    give(edit game.school, 0, kind, 6)
    game.school.children[0].see(kind, 48)
  }

  game.shop.jar(:clay).offer = 20
  game.shop.jar(:cats_eye).offer = 12
  tab = open_game(game)
  tab.click("Buybacks")
  expect text_of(tab, "#offer-cats_eye .sellers") == "sellers from 21¢"
  tab.type("Cat's Eye offer", "21")
  tab.press("enter")
  expect text_of(tab, "#offer-cats_eye .sellers") == "about 2, for 42¢"
}

test "the Buybacks tab says that the rent is kept back, and the receipt bears it out" {
  tab = open_game(game_with_a_seller(225))
  tab.click("Buybacks")
  expect tab.has_text(css(".counter"), "This week's rent of $2.00 is kept back")
  tab.click("Ring the bell")
  expect text_of(tab, ".receipt dd") == "0¢ | −20¢ | −$2.00 | −$2.20"
  expect text_of(tab, "#till") == "5¢"
}
