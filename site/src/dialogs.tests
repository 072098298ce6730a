import test_tabs { BrowserTab, css, open_tab }
import ./page_helpers { open_game, store_save, tab_to }
import ./rules/game { Game }
import ./rules/helpers { game_with_editions }
import ./saved { Milestone, save_at }

with test_tabs

fn is_in_sight(tab: BrowserTab, selector: Str) -> Bool {
  (frame, part) = (tab.bounding_box(css("dialog")), tab.bounding_box(css("dialog {selector}")))
  frame.y <= part.y and part.y + part.height <= frame.y + frame.height
}

test "on a small phone, the help opens at its title and can be read to its end" {
  set_time_limit(120s)
  tab = open_tab("/")
  for (width, height) in [(375, 667), (390, 664), (667, 375)] {
    tab.resize(width, height)
    tab.click("How to play")
    expect is_in_sight(tab, "h2") and is_in_sight(tab, "h2 + p")
    tab.scroll_by(css("dialog"), 0, 2000)
    expect is_in_sight(tab, "button")
    tab_to(tab, "Back to the shop")
    tab.press("escape")
    expect tab.count(css("dialog")) == 0 and tab.is_focused("How to play")
  }
}

// The last two are phones on their side, with the browser's bars or a keyboard showing.
const window_sizes = [(1366, 768), (375, 667), (667, 375), (568, 260), (568, 160)]

// It's at its top if scrolling up moves nothing. What a key would act on is in sight too.
fn expect_dialog_at_its_top(tab: BrowserTab) {
  expect is_in_sight(tab, ":focus")
  title = tab.bounding_box(css("dialog h2"))
  tab.scroll_by(css("dialog"), 0, -2000)
  expect tab.bounding_box(css("dialog h2")) == title
}

test "the help, a card and a question open at their top, at every size" {
  set_time_limit(120s)
  tab = open_game(game_with_editions(:phoenix, 1))
  tab.set_reduced_motion(true)
  tab.click("Children")
  opener = each("How to play", "Child 40", "Start over")
  for (width, height) in window_sizes {
    tab.resize(width, height)
    tab.press_in(opener, "enter")
    expect_dialog_at_its_top(tab)

    // It mustn't open next time where it was left.
    tab.scroll_by(css("dialog"), 0, 2000)
    tab.press("escape")
  }
}

test "each milestone opens at its top, at every size, and Enter still dismisses it" {
  set_time_limit(120s)
  game = Game { ..game_with_editions(:phoenix, 12), good_weeks: [7; 6] }
  tab = open_game(game)
  tab.set_reduced_motion(true)
  milestone = each(Milestone.summer([]), :emporium, :closed(:in_debt), :classic(:moonstone), :tally)
  for (width, height) in window_sizes {
    tab.resize(width, height)
    store_save(tab, save_at(game, milestone))
    expect_dialog_at_its_top(tab)
    tab.press("enter")
    expect tab.count(css("dialog")) == 0
  }
}
