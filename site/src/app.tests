// These are about the page as a whole.
import test_tabs { css, open_tab }
import ./page_helpers { captions_shown, open_game, tab_names, text_of }
import ./rules/game { Game }
import ./rules/helpers { new_game_at }

with test_tabs

test "a first week goes as README.md says, whatever the school" {
  tab = open_game(Game(each(0..8)))
  expect text_of(tab, "#till, .stock") == "$5.00 | 30 | 20 | 0"
  expect tab.value("Clay price") == "6" and tab.value("Cat's Eye price") == "12"
  expect text_of(tab, "#jar-peppermint .rate strong") == "60¢"
  tab.click(css("#jar-peppermint button", text: "Order 10 for 80¢"))
  expect text_of(tab, "#till") == "$4.20"
  tab.click("Watch")
  tab.click("Ring the bell")
  expect captions_shown(tab).count(caption => caption.contains("recess")) == 4
  expect tab.texts(css(".receipt :is(dt, dd)"))[2..6] == ["Boxes ordered", "−80¢", "Rent", "−60¢"]
}

// In the pictures, a tip gives a child's name or the size of their pouch, which the roll has too.
test "every tip outside the pictures is on something that the keyboard can reach" {
  tab = open_game(Game(1))
  tab.click("Ring the bell")
  for name in tab_names {
    tab.click(name)
    expect tab.count(css("button[data-tip]")) > 0
    expect tab.count(css("[data-tip]:not(svg *, button, input, select, a, [tabindex='0'])")) == 0
  }
}

test "clicking, typing and reloading at random breaks nothing" {
  set_time_limit(120s)
  tab = open_tab("/")
  tab.run_random_steps(150)
}

test "every drawer and record fits a phone, in the biggest shop" {
  set_time_limit(120s)
  tab = open_game(new_game_at(:emporium))
  tab.resize(360, 740)
  tab.click("Ring the bell")
  for name in tab_names {
    tab.click(name)
    expect not tab.overflows_horizontally(css("html"))
  }
}
