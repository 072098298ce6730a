import test_tabs { css, open_tab }
import ../page_helpers { open_game, text_of }
import ../rules/game { Game }

with test_tabs

test "an order fills the jar and empties the till, until the money runs out" {
  tab = open_tab("/")
  expect text_of(tab, "#jar-peppermint .stock") == "0"
  for _ in 0..6 { tab.click("Order 10 Peppermint for 80¢") }
  expect text_of(tab, "#jar-peppermint .stock") == "60" and text_of(tab, "#till") == "20¢"
  expect tab.is_disabled("Order 10 Peppermint for 80¢")
}

test "a price can be nudged or typed, and stays between 1¢ and 99¢" {
  tab = open_tab("/")
  tab.click("Raise Peppermint price")
  expect tab.value("Peppermint price") == "25"
  for (typed, kept, fair_to) in [("60", "60", 60), ("500", "99", 0), ("-3", "1", 60)] {
    tab.type("Peppermint price", typed)
    tab.press("enter")
    expect tab.value("Peppermint price") == kept
    expect text_of(tab, "#jar-peppermint .admirers") == "fair to {fair_to} of 60"
  }

  expect tab.is_disabled("Lower Peppermint price")
}

test "a price that's typed and left counts when the bell is rung" {
  tab = open_tab("/")
  tab.click("Instant")
  tab.type("Clay price", "99")
  tab.type("Cat's Eye price", "99")
  tab.click("Ring the bell")
  expect text_of(tab, ".stock") == "30 | 20 | 0" and text_of(tab, "#till") == "$4.40"
}

test "a jar that's kept stocked is refilled after the week, and the others aren't" {
  tab = open_game(Game(1))
  tab.click("Keep Peppermint stocked")
  tab.click("Ring the bell")
  expect text_of(tab, "#jar-peppermint .stock") == "10"
    and text_of(tab, "#jar-cats_eye .stock") == "0"
  expect tab.is_checked("Keep Peppermint stocked")
}

test "the jars' small print is explained without a pointer" {
  tab = open_tab("/")
  expect tab.has_text(css(".counter"), "think that a marble is worth it")
  expect tab.has_text(css(".counter"), "until it holds more than left it")
}
