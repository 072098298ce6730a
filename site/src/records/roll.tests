import test_tabs { wait }
import ../page_helpers { open_game, text_of }
import ../rules/helpers { game_with_a_champion }

with test_tabs

test "the roll starts with the biggest pouch, and can be searched" {
  tab = open_game(game_with_a_champion())
  tab.click("Children")
  expect text_of(tab, "tbody tr:nth-child(1) > *") == "Child 7 | Playing | 2 | 32 | 44 | $1.25 | 1"
  expect text_of(tab, "tbody tr:nth-child(2) > *") == "Child 2 | Bored | 2 | 4 | 44 | 0¢ | 0"
  tab.type("Find a child", "59")
  wait(1s)
  expect text_of(tab, "tbody tr > *") == "Child 59 | Jumping rope | 2 | 0 | 44 | 0¢ | 0"
}
