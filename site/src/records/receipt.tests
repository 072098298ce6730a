import test_tabs { css, open_tab }
import ../page_helpers { open_game, text_of }
import ../rules/game { Game }
import ../rules/helpers { bore, bored_game, game_with_a_seller, give, plain_game }

with test_tabs

test "the receipt adds up to the change in the till" {
  // Only one child is keen. She buys the one Peppermint, and then has two marbles to spare.
  var game = plain_game()
  bore(edit game.school, from: 1)
  give(edit game.school, 0, :cats_eye, 11)
  game.school.children[0].see(:cats_eye, 228)
  game.school.marbles.deliver(:peppermint, 1)
  game.shop.jar(:peppermint).price = 15
  game.shop.jar(:peppermint).is_kept_stocked = true
  game.shop.jar(:cats_eye).offer = 4
  tab = open_game(game)
  expect tab.count(css(".receipt")) == 0
  tab.click("Ring the bell")
  expect text_of(tab, ".receipt dt") == "1 sold | Buybacks | Restocking | Rent | For the week"
  expect text_of(tab, ".receipt dd") == "15¢ | −8¢ | −80¢ | −60¢ | −$1.33"
  expect text_of(tab, "#till") == "$3.67"
  expect text_of(tab, ".sold") == "0 just sold | 0 just sold | 1 just sold"
  expect text_of(tab, ".stories") == "Nobody had a word to say about marbles."
}

test "the receipt shows the fee that comes back from a tournament which wasn't held" {
  var game = plain_game()
  game.school.marbles.deliver(:clay, 1)
  tab = open_game(game)
  tab.click("Playground")
  tab.click("Sponsor it for 75¢")
  expect text_of(tab, "#till") == "$4.25"
  tab.click("Ring the bell")
  expect text_of(tab, "#till") == "$4.40"
  expect text_of(tab, ".receipt dd") == "0¢ | −75¢ | 75¢ | −60¢ | −60¢"
  expect text_of(tab, ".receipt dt")
    == "0 sold | Tournament fee | Fee refunded | Rent | For the week"
}

test "the receipt has what was spent before the bell, and nothing for a cup that was called off" {
  tab = open_game(Game(1))
  tab.click("Order 10 Peppermint for 80¢")
  tab.click("Playground")
  tab.click("Sponsor it for 75¢")
  tab.reload()
  tab.click("Ring the bell")
  expect text_of(tab, "#till") == "$8.97"
  expect text_of(tab, ".receipt dt")
    == "55 sold | Boxes ordered | Tournament fee | Rent | For the week"
  expect text_of(tab, ".receipt dd") == "$6.12 | −80¢ | −75¢ | −60¢ | $3.97"
  tab.click("Playground")
  tab.click("Sponsor it for 75¢")
  tab.click("Call it off")
  tab.click("Ring the bell")
  expect tab.texts(css(".receipt dt"))[1..] == ["Rent", "For the week"]
}

test "boxes that were ordered in two tabs add up on one line, apart from the restocking" {
  var game = bored_game()
  game.shop.jar(:cats_eye).is_kept_stocked = true
  (tab, other) = (open_game(game), open_tab("/"))
  tab.click("Order 10 Peppermint for 80¢")
  other.click("Order 30 Clay for 60¢")
  tab.click("Ring the bell")
  expect text_of(other, ".receipt dt")
    == "0 sold | Boxes ordered | Restocking | Rent | For the week"
  expect text_of(other, ".receipt dd") == "0¢ | −$1.40 | −80¢ | −60¢ | −$2.80"
}

test "the receipt has a move, and both the fee and the refund of a cup that wasn't held" {
  var game = bored_game()
  game.school.marbles.deliver(:clay, 1)
  game.shop.till = 2560
  tab = open_game(game)
  tab.click("Ring the bell")
  expect text_of(tab, "#till") == "$25.00"
  tab.click("Grow")
  tab.click("Move in for $20.00")
  tab.click("Playground")
  tab.click("Sponsor it for 75¢")
  tab.click("Ring the bell")
  expect text_of(tab, ".receipt dt")
    == "0 sold | Moving | Tournament fee | Fee refunded | Rent | For the week"
  expect text_of(tab, ".receipt dd") == "0¢ | −$20.00 | −75¢ | 75¢ | −$1.00 | −$21.00"
  expect text_of(tab, "#till") == "$4.00"
}

test "a receipt with every line has them in order" {
  tab = open_game(game_with_a_seller(10_000, premises: :window))
  for it in ["Order 30 Clay for 60¢", "Keep Peppermint stocked", "Grow", "Move in for $60.00"] {
    tab.click(it)
  }

  for it in ["Editions", "Commission Moonstone for $6.00", "Playground"] { tab.click(it) }
  tab.type("Prize", "Clay")
  tab.click("Sponsor it for 75¢")
  tab.click("Ring the bell")
  expect tab.texts(css(".receipt :is(dt, dd)")).chunks(2).map(line => line.join(" ")) == [
    "0 sold 0¢",
    "Boxes ordered −60¢",
    "Moving −$60.00",
    "Edition −$6.00",
    "Tournament fee −75¢",
    "Fee refunded 75¢",
    "Buybacks −$1.20",
    "Restocking −80¢",
    "Rent −$2.00",
    "For the week −$70.60",
  ]
  expect text_of(tab, "#till") == "$29.40"
  expect text_of(tab, ".stories li")
    == "Too few had marbles for the Open Cup, so you got your fee and your prize back."
}
