import test_tabs { BrowserTab, css }
import ../page_helpers { open_game, stored_game, text_of }
import ../rules/game { Game }
import ../rules/helpers { game_with_editions }

with test_tabs

const sponsor_it = "Sponsor it for 75¢"

fn open_playground(game: Game) -> BrowserTab {
  tab = open_game(game)
  tab.click("Playground")
  tab
}

test "the prize starts as the best marble that isn't an edition, but an edition can be chosen" {
  var game = game_with_editions(:moonstone, 1)
  for (kind, sightings) in [(Kind.clay, 132), (Kind.galaxy, 12)] {
    game.school.marbles.deliver(kind, 1)
    for edit child in game.school.children { child.see(kind, sightings) }
  }

  expect [Kind.moonstone, :galaxy, :clay].map(kind => game.school.going_rate(kind)) == [60, 30, 5]
  tab = open_playground(game)
  expect tab.value("Prize") == "galaxy"
  tab.type("Prize", "Moonstone")
  tab.click(sponsor_it)
  expect text_of(tab, "#poster") == "Open Cup this week. The prize: one Moonstone."
}

test "with only an edition in stock, the prize starts as Clay, whose jar is empty" {
  tab = open_playground(game_with_editions(:moonstone, 1))
  expect tab.value("Prize") == "clay"
  expect tab.is_visible("That jar is empty.") and tab.is_disabled(sponsor_it)
}
