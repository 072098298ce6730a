// These are about more than one of the records.
import test_tabs { css }
import ../page_helpers { open_game, text_of }
import ../rules/helpers { game_with_editions, plain_game }

with test_tabs

test "every record can be opened when nobody has a marble" {
  tab = open_game(plain_game())
  tab.click("Ledger")
  expect tab.is_visible("The ledger will have something to show after your first week.")
  tab.click("Who owns what")
  expect tab.count(css(".bar")) == 60 and tab.count(css(".slice")) == 0
}

test "an edition is among the pouches under its own number, but off the chart of worth" {
  var game = game_with_editions(:firefly, 1)
  _ = game.play_week()
  game.school.marbles.award(26, 7)
  tab = open_game(game)
  tab.click("Who owns what")
  expect text_of(tab, ".legend span").ends_with("Dragon's Eye | Moonstone | Firefly")
  expect tab.texts(css(".travelers li"))[0]
    == "Firefly No. 3 has been won 1 time, and Child 7 has it now."
  tab.click("Ledger")
  expect text_of(tab, ".legend span").ends_with("Dragon's Eye")
    and tab.count(css("polyline.rate")) == 10
}
