import test_tabs { becomes_true, css, open_tab, wait }
import ./page_helpers { open_game, stored_game, tab_names, text_of }
import ./rules/calendar
import ./rules/game { Game }
import ./rules/helpers { bore, bored_game, game_with_a_seller, give, new_game_at, plain_game }
import ./rules/kinds { Kind }
import ./rules/shop { Jar, Premises }

with test_tabs

test "the yard has sixty children, and the bar counts what they're doing" {
  tab = open_tab("/")
  players = tab.count(css(".pupil[data-pose=shooting]"))
  expect tab.count(css(".pupil")) == 60 and tab.count(css(".crown")) == 1
  expect tab.texts(css("#players")) == ["{players} playing"]
  expect tab.texts(css("#idlers")) == ["0 bored · {60 - players} jumping rope"]
}

test "the bell plays a week, a scene at a time" {
  tab = open_tab("/")
  tab.click("Ring the bell")
  expect tab.has_text(css("#caption"), "The shop opens") and tab.is_visible("Week 1 of 12")
  wait(2300ms)
  expect tab.has_text(css("#caption"), "Monday recess") and tab.count(css(".toss")) > 10
  wait(9s)
  expect tab.is_visible("Week 2 of 12") and tab.is_visible("Ring the bell")
}

test "skipping ahead ends the week once, and the next can start after the bell's pause" {
  tab = open_tab("/")
  tab.click("Ring the bell")
  tab.click("Skip ahead")
  expect tab.is_visible("Week 2 of 12")
  wait(500ms)
  tab.click("Ring the bell")
  wait(1m)
  expect tab.is_visible("Week 3 of 12")
}

test "at the instant pace there's nothing to wait for" {
  tab = open_tab("/")
  tab.click("Instant")
  for _ in 0..4 { tab.click("Ring the bell") }
  expect tab.is_visible("Week 5 of 12") and tab.is_visible("Year 1 · Winter")
}

test "an order fills the jar and empties the till, until the money runs out" {
  tab = open_tab("/")
  expect text_of(tab, "#jar-peppermint .stock") == "0"
  for _ in 0..6 { tab.click("Order 10 Peppermint for 80¢") }
  expect text_of(tab, "#jar-peppermint .stock") == "60" and text_of(tab, "#till") == "20¢"
  expect tab.is_disabled("Order 10 Peppermint for 80¢")
}

test "a price can be nudged or typed, and stays between 1¢ and 99¢" {
  tab = open_tab("/")
  tab.click("Raise Peppermint price")
  expect tab.value("Peppermint price") == "25"
  for (typed, kept, takers) in [("60", "60", 60), ("500", "99", 0), ("-3", "1", 60)] {
    tab.type("Peppermint price", typed)
    tab.press("enter")
    expect tab.value("Peppermint price") == kept
    expect text_of(tab, "#jar-peppermint .takers") == "fair to {takers} of 60"
  }

  expect tab.is_disabled("Lower Peppermint price")
}

test "a price that's typed and left counts when the bell is rung" {
  tab = open_tab("/")
  tab.click("Instant")
  tab.type("Clay price", "99")
  tab.type("Cat's Eye price", "99")
  tab.click("Ring the bell")
  expect text_of(tab, ".stock") == "30 | 20 | 0" and text_of(tab, "#till") == "$4.40"
}

test "the counter is shut while a week is shown" {
  tab = open_tab("/")
  tab.click("Ring the bell")
  expect tab.is_disabled("Raise Clay price")
  tab.click("Skip ahead")
  expect not tab.is_disabled("Raise Clay price")
}

test "the bags go to the children who were named, and a short jar is pointed out" {
  tab = open_tab("/")
  tab.click("Playground")
  tab.type("bags a week", "6")
  tab.press("enter")
  promise = text_of(tab, "#bag-takers")
  expect promise.split(',').list().size == 5
    and promise.ends_with("You need 36 Clay to fill 6 bags.")
  tab.click("Ring the bell")
  expect tab.count(css(".gift")) == 5
}

test "a bag holds six of the kind that was chosen, and the bags can be stopped" {
  (premises, kind) = each((Premises.shelves, Kind.bluebottle), (Premises.emporium, Kind.dragon))
  var game = bored_game()
  game.shop.premises = premises
  game.shop.jar(kind).price = 99
  for stocked in [Kind.clay, kind] { game.school.marbles.deliver(stocked, 20) }
  game.shop.jar(:clay).price = 99
  tab = open_game(game)
  tab.click("Playground")
  tab.type("Marbles for the bags", kind.label)
  for button in ["Raise bags a week", "Lower bags a week"] {
    tab.click(button)
    tab.click("Ring the bell")
    given = stored_game(tab).school.marbles.all.filter(marble => marble.owner != :shop)
    expect given.size == 6
      and given.all(marble => marble.kind == kind and marble.owner == :child(0))
  }
}

test "a tournament sets its prize aside, and calling it off gives everything back" {
  tab = open_tab("/")
  tab.click("Playground")
  tab.click("Sponsor it for 75¢")
  expect text_of(tab, "#poster") == "Open Cup this week. The prize: one Cat's Eye."
  tab.click("Jars")
  expect text_of(tab, ".stock") == "30 | 19 | 0" and text_of(tab, "#till") == "$4.25"
  tab.click("Playground")
  tab.click("Call it off")
  tab.click("Jars")
  expect text_of(tab, ".stock") == "30 | 20 | 0" and text_of(tab, "#till") == "$5.00"
}

test "a tournament needs its prize, is played out, and is less fun the week after" {
  tab = open_tab("/")
  tab.click("Playground")
  tab.type("Prize", "Peppermint")
  expect tab.is_disabled("Sponsor it for 75¢") and tab.is_visible("That jar is empty.")
  tab.click("Jars")
  tab.click("Order 30 Clay for 60¢")
  tab.type("Clay price", "99")
  tab.click("Playground")
  tab.type("Tournament", "Beginners' Cup")
  tab.type("Prize", "Clay")
  entrants = text_of(tab, "#entrants")
  tab.click("Sponsor it for 75¢")
  tab.click("Ring the bell")
  expect becomes_true(30s, () => tab.has_text(css("#caption"), "wins the Beginners' Cup!"))
  expect entrants.contains(text_of(tab, "#caption").cut(' ').0)
  wait(3s)
  tab.type("Prize", "Clay")
  expect tab.is_visible("It will stir them less so soon.")
}

test "moving in costs its price, and brings two new jars" {
  tab = open_game(new_game_at(:counter, till: 2050))
  tab.click("Grow")
  tab.click("Move in for $20.00")
  expect text_of(tab, "#till") == "50¢" and text_of(tab, ".sign-text") == "Marble Shelves"
  expect tab.is_disabled("Move in for $40.00")
  tab.click("Jars")
  expect text_of(tab, ".jars h3") == "Clay | Cat's Eye | Peppermint | Bluebottle | Bumblebee"
}

test "a jar and its buyback show what the children think" {
  var game = plain_game()
  give(edit game.school, 0, :clay, 17)
  for seat in 1..=8 { give(edit game.school, seat, :cats_eye, 1) }

  // Clay is worth 3¢ to the hoarder, 12¢ to 39 others and 60¢ to the last 20.
  game.school.children[0].see(:clay, 228)
  for seat in 1..40 { game.school.children[seat].see(:clay, 48) }
  tab = open_game(game)
  expect text_of(tab, "#jar-clay :is(.rarity, .rate, .takers)")
    == "Liked | worth 12¢ in the yard | fair to 59 of 60"
  tab.click("Buybacks")
  expect text_of(tab, "#top-share") == "84%"
  expect text_of(tab, "#offer-cats_eye .sellers") == "none to spare"
  for words in ["sellers from 3¢", "sellers from 3¢", "sellers from 3¢", "about 7, for 21¢"] {
    expect text_of(tab, "#offer-clay .sellers") == words
    tab.click("Raise Clay offer")
  }
}

test "the offer that's quoted for a kind allows for what its sellers would sooner part with" {
  // She can spare two marbles. Both kinds are worth 12¢ to her, and Clay already fetches 20¢.
  var game = plain_game()
  for kind in [Kind.clay, :cats_eye] {
    give(edit game.school, 0, kind, 6)
    game.school.children[0].see(kind, 48)
  }

  game.shop.jar(:clay).offer = 20
  game.shop.jar(:cats_eye).offer = 12
  tab = open_game(game)
  tab.click("Buybacks")
  expect text_of(tab, "#offer-cats_eye .sellers") == "sellers from 21¢"
  tab.type("Cat's Eye offer", "21")
  tab.press("enter")
  expect text_of(tab, "#offer-cats_eye .sellers") == "about 2, for 42¢"
}

test "the Buybacks tab says that the rent is kept back, and the receipt bears it out" {
  tab = open_game(game_with_a_seller(225))
  tab.click("Buybacks")
  expect tab.has_text(css(".counter"), "This week's rent of $2.00 is kept back")
  tab.click("Ring the bell")
  expect text_of(tab, ".receipt dd") == "0¢ | −20¢ | −$2.00 | −$2.20"
  expect text_of(tab, "#till") == "5¢"
}

test "a jar that's kept stocked is refilled after the week, and the others aren't" {
  tab = open_game(Game(1))
  tab.click("Keep Peppermint stocked")
  tab.click("Ring the bell")
  expect text_of(tab, "#jar-peppermint .stock") == "10"
    and text_of(tab, "#jar-cats_eye .stock") == "0"
  expect tab.is_checked("Keep Peppermint stocked")
}

test "standing orders that were taken back neither restock nor buy back" {
  // Child 0 has tired of their 30 Clay, and the others will buy the shop's five.
  var game = plain_game()
  give(edit game.school, 0, :clay, 30)
  game.school.children[0].see(:clay, 228)
  game.school.marbles.deliver(:clay, 5)
  tab = open_game(game)
  for _ in 0..2 { tab.click("Keep Clay stocked") }
  tab.click("Buybacks")
  for (offer, sellers) in [("9", "about 12, for $1.08"), ("0", "sellers from 3¢")] {
    tab.type("Clay offer", offer)
    tab.press("enter")
    expect text_of(tab, "#offer-clay .sellers") == sellers
  }

  tab.click("Ring the bell")
  tab.click("Jars")
  expect text_of(tab, ".receipt dt") == "5 sold | Rent | For the week"
  expect text_of(tab, "#jar-clay .stock") == "0" and text_of(tab, "#till") == "$4.70"
}

// The claims stop at a decision. This is about the controls that make one.
test "each kind's controls set its own jar and no other, up and then down again" {
  var game = new_game_at(:emporium)
  (tab, kind) = (open_game(game), each(Premises.emporium.kinds()))
  for jar in [Jar { price: 98, offer: 97, is_kept_stocked: true }, Jar { price: 1 }] {
    tab.click("Jars")
    tab.type("{kind.label} price", "{jar.price}")
    tab.click("Keep {kind.label} stocked")
    tab.click("Buybacks")
    tab.type("{kind.label} offer", "{jar.offer}")
    tab.press("enter")
    game.shop.jar(kind) = jar
    expect stored_game(tab).shop == game.shop
  }
}

test "the jars' small print is explained without a pointer" {
  tab = open_tab("/")
  expect tab.has_text(css(".counter"), "think that a marble is worth it")
  expect tab.has_text(css(".counter"), "until it holds more than left it")
}

// In the pictures, a tip gives a child's name or the size of their pouch, which the roll has too.
test "every tip outside the pictures is on something that the keyboard can reach" {
  tab = open_game(Game(1))
  tab.click("Ring the bell")
  for name in tab_names {
    tab.click(name)
    expect tab.count(css("button[data-tip]")) > 0
    expect tab.count(css("[data-tip]:not(svg *, button, input, select, a, [tabindex='0'])")) == 0
  }
}

test "Aunt Win walks a newcomer through the first week" {
  tab = open_tab("/")
  expect text_of(tab, "#advice").ends_with("Order a box.")
  tab.click("Order 10 Peppermint for 80¢")
  expect text_of(tab, "#advice").contains("ring the bell")
}

test "the help opens and closes" {
  tab = open_tab("/")
  tab.click("How to play")
  expect tab.has_text(css("dialog"), "anyone they've beaten 3 times")
  expect tab.has_text(css("dialog"), "commission one a year: 24 numbered marbles")
  tab.click("Back to the shop")
  expect tab.count(css("dialog")) == 0
}

test "a rainy week is foretold, and has just two recesses" {
  week = List.filled_by(100, at => Size(at)).first_where(week => calendar.outlook(1, week) == :rain)
    else panic("it rains")
  tab = open_game(Game { ..Game(1), week })
  expect text_of(tab, "#caption") == "Coming up: Rain. There will be only two recesses."
  expect tab.count(css(".rain")) == 1
  tab.click("Watch")
  tab.click("Ring the bell")
  wait(5s)
  expect tab.has_text(css("#caption"), "Tuesday recess")
  wait(2s)
  expect tab.has_text(css("#caption"), "Coming up")
}

test "the outlook says what the grandparents give" {
  var game = Game(1)
  while game.outlook() != :visitors { game.week += 1 }
  expect text_of(open_game(game), "#caption")
    == "Coming up: Grandparents visit. Each child gets their usual allowance, and one more in full, however much they've saved."
}

test "clicking, typing and reloading at random breaks nothing" {
  set_time_limit(120s)
  tab = open_tab("/")
  tab.run_random_steps(150)
}

test "every drawer and record fits a phone, in the biggest shop" {
  set_time_limit(120s)
  tab = open_game(new_game_at(:emporium))
  tab.resize(360, 740)
  tab.click("Ring the bell")
  for name in tab_names {
    tab.click(name)
    expect not tab.overflows_horizontally(css("html"))
  }
}

test "the meter is split as the school is" {
  var game = plain_game()
  for seat in 0..21 { give(edit game.school, seat, :clay, 1) }
  bore(edit game.school, to: 6)
  tab = open_game(game)
  for (pastime, percent) in [("marbles", 25), ("comics", 10), ("rope", 65)] {
    expect (tab.attribute(css(".at-{pastime}"), "style") else "").contains(" {percent}%")
  }
}

test "the bell keeps the focus, so Enter plays week after week" {
  tab = open_tab("/")
  tab.click("Ring the bell")
  for _ in 0..3 {
    wait(500ms)
    tab.press("enter")
  }

  expect tab.is_visible("Week 3 of 12") and tab.is_focused("Ring the bell")
}
