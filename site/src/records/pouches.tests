import test_tabs { css }
import ../page_helpers { open_game, text_of }
import ../rules/helpers { game_with_a_champion, give }

with test_tabs

test "the bars are in order of size, and stack each kind to scale" {
  var game = game_with_a_champion()
  give(edit game.school, 7, :clay, 18)
  for _ in 0..2 { game.school.marbles.award(30, 7) }
  tab = open_game(game)
  tab.click("Who owns what")
  expect text_of(tab, "#wealth")
    .starts_with("The children have 54 marbles, and the top five hold 100%")
  (first, second) = (".bar[transform='translate(0 0)']", ".bar[transform='translate(12 0)']")
  expect tab.attribute(css(first), "data-tip") == "Child 7: 50"
  expect tab.attribute(css("{first} .slice[y='6']"), "height") == "144"
  expect tab.attribute(css("{first} .slice[y='0']"), "height") == "6"
  expect tab.attribute(css("{second} .slice"), "height") == "12"
  expect text_of(tab, ".travelers")
    == "Peppermint No. 31 has been won 2 times, and Child 7 has it now."
}
