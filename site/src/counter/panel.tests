// These are about the counter as a whole, or span its tabs.
import test_tabs { open_tab }
import ../page_helpers { open_game, stored_game, text_of }
import ../rules/helpers { give, new_game_at, plain_game }
import ../rules/shop { Jar, Premises }

with test_tabs

test "Aunt Win walks a newcomer through the first week" {
  tab = open_tab("/")
  expect text_of(tab, "#advice").ends_with("Order a box.")
  tab.click("Order 10 Peppermint for 80¢")
  expect text_of(tab, "#advice").contains("ring the bell")
}

test "the counter is shut while a week is shown" {
  tab = open_tab("/")
  tab.click("Ring the bell")
  expect tab.is_disabled("Raise Clay price")
  tab.click("Skip ahead")
  expect not tab.is_disabled("Raise Clay price")
}

test "a jar and its buyback show what the children think" {
  var game = plain_game()
  give(edit game.school, 0, :clay, 17)
  for seat in 1..=8 { give(edit game.school, seat, :cats_eye, 1) }

  // Clay is worth 3¢ to the hoarder, 12¢ to 39 others and 60¢ to the last 20.
  game.school.children[0].see(:clay, 228)
  for seat in 1..40 { game.school.children[seat].see(:clay, 48) }
  tab = open_game(game)
  expect text_of(tab, "#jar-clay :is(.rarity, .rate, .admirers)")
    == "Liked | worth 12¢ in the yard | fair to 59 of 60"
  tab.click("Buybacks")
  expect text_of(tab, "#top-share") == "84%"
  expect text_of(tab, "#offer-cats_eye .sellers") == "none to spare"
  for words in ["sellers from 3¢", "sellers from 3¢", "sellers from 3¢", "about 7, for 21¢"] {
    expect text_of(tab, "#offer-clay .sellers") == words
    tab.click("Raise Clay offer")
  }
}

test "standing orders that were taken back neither restock nor buy back" {
  // Child 0 has tired of their 30 Clay, and the others will buy the shop's five.
  var game = plain_game()
  give(edit game.school, 0, :clay, 30)
  game.school.children[0].see(:clay, 228)
  game.school.marbles.deliver(:clay, 5)
  tab = open_game(game)
  for _ in 0..2 { tab.click("Keep Clay stocked") }
  tab.click("Buybacks")
  for (offer, sellers) in [("9", "about 12, for $1.08"), ("0", "sellers from 3¢")] {
    tab.type("Clay offer", offer)
    tab.press("enter")
    expect text_of(tab, "#offer-clay .sellers") == sellers
  }

  tab.click("Ring the bell")
  tab.click("Jars")
  expect text_of(tab, ".receipt dt") == "5 sold | Rent | For the week"
  expect text_of(tab, "#jar-clay .stock") == "0" and text_of(tab, "#till") == "$4.70"
}

// The claims stop at a decision. This is about the controls that make one.
test "each kind's controls set its own jar and no other, up and then down again" {
  var game = new_game_at(:emporium)
  (tab, kind) = (open_game(game), each(Premises.emporium.kinds()))
  for jar in [Jar { price: 98, offer: 97, is_kept_stocked: true }, Jar { price: 1 }] {
    tab.click("Jars")
    tab.type("{kind.label} price", "{jar.price}")
    tab.click("Keep {kind.label} stocked")
    tab.click("Buybacks")
    tab.type("{kind.label} offer", "{jar.offer}")
    tab.press("enter")
    game.shop.jar(kind) = jar
    expect stored_game(tab).shop == game.shop
  }
}
