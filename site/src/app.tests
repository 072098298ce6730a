// These are about the page as a whole.
import test_tabs { css, open_tab }
import ./page_helpers { open_game, tab_names }
import ./rules/game { Game }
import ./rules/helpers { new_game_at }

with test_tabs

// In the pictures, a tip gives a child's name or the size of their pouch, which the roll has too.
test "every tip outside the pictures is on something that the keyboard can reach" {
  tab = open_game(Game(1))
  tab.click("Ring the bell")
  for name in tab_names {
    tab.click(name)
    expect tab.count(css("button[data-tip]")) > 0
    expect tab.count(css("[data-tip]:not(svg *, button, input, select, a, [tabindex='0'])")) == 0
  }
}

test "clicking, typing and reloading at random breaks nothing" {
  set_time_limit(120s)
  tab = open_tab("/")
  tab.run_random_steps(150)
}

test "every drawer and record fits a phone, in the biggest shop" {
  set_time_limit(120s)
  tab = open_game(new_game_at(:emporium))
  tab.resize(360, 740)
  tab.click("Ring the bell")
  for name in tab_names {
    tab.click(name)
    expect not tab.overflows_horizontally(css("html"))
  }
}
