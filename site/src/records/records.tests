import test_tabs { css, open_tab, wait }
import ../page_helpers { open_game, text_of }
import ../rules/game { Entry, Game }
import ../rules/helpers {
  bore, bored_game, build_grudge, game_with_editions, give, new_game_at, plain_game, remake_child,
}
import ../rules/shop { Jar }

with test_tabs

test "the receipt adds up to the change in the till" {
  // Only one child is keen. She buys the one Peppermint, and then has two marbles to spare.
  var game = plain_game()
  bore(edit game.school, from: 1)
  give(edit game.school, 0, :cats_eye, 11)
  game.school.children[0].see(:cats_eye, 228)
  game.school.marbles.deliver(:peppermint, 1)
  game.shop.jar(:peppermint).price = 15
  game.shop.jar(:peppermint).is_kept_stocked = true
  game.shop.jar(:cats_eye).offer = 4
  tab = open_game(game)
  expect tab.count(css(".receipt")) == 0
  tab.click("Ring the bell")
  expect text_of(tab, ".receipt dt") == "1 sold | Buybacks | Restocking | Rent | For the week"
  expect text_of(tab, ".receipt dd") == "15¢ | −8¢ | −80¢ | −60¢ | −$1.33"
  expect text_of(tab, "#till") == "$3.67"
  expect text_of(tab, ".sold") == "0 just sold | 0 just sold | 1 just sold"
  expect text_of(tab, ".stories") == "Nobody had a word to say about marbles."
}

test "the receipt shows the fee that comes back from a tournament which wasn't held" {
  var game = plain_game()
  game.school.marbles.deliver(:clay, 1)
  tab = open_game(game)
  tab.click("Playground")
  tab.click("Sponsor it for 75¢")
  expect text_of(tab, "#till") == "$4.25"
  tab.click("Ring the bell")
  expect text_of(tab, "#till") == "$4.40"
  expect text_of(tab, ".receipt dd") == "0¢ | −75¢ | 75¢ | −60¢ | −60¢"
  expect text_of(tab, ".receipt dt")
    == "0 sold | Tournament fee | Fee refunded | Rent | For the week"
}

test "the receipt has what was spent before the bell, and nothing for a cup that was called off" {
  tab = open_game(Game(1))
  tab.click("Order 10 Peppermint for 80¢")
  tab.click("Playground")
  tab.click("Sponsor it for 75¢")
  tab.reload()
  tab.click("Ring the bell")
  expect text_of(tab, "#till") == "$8.97"
  expect text_of(tab, ".receipt dt")
    == "55 sold | Boxes ordered | Tournament fee | Rent | For the week"
  expect text_of(tab, ".receipt dd") == "$6.12 | −80¢ | −75¢ | −60¢ | $3.97"
  tab.click("Playground")
  tab.click("Sponsor it for 75¢")
  tab.click("Call it off")
  tab.click("Ring the bell")
  expect tab.texts(css(".receipt dt"))[1..] == ["Rent", "For the week"]
}

test "boxes that were ordered in two tabs add up on one line, apart from the restocking" {
  var game = bored_game()
  game.shop.jar(:cats_eye).is_kept_stocked = true
  (tab, other) = (open_game(game), open_tab("/"))
  tab.click("Order 10 Peppermint for 80¢")
  other.click("Order 30 Clay for 60¢")
  tab.click("Ring the bell")
  expect text_of(other, ".receipt dt")
    == "0 sold | Boxes ordered | Restocking | Rent | For the week"
  expect text_of(other, ".receipt dd") == "0¢ | −$1.40 | −80¢ | −60¢ | −$2.80"
}

test "the receipt has a move, and both the fee and the refund of a cup that wasn't held" {
  var game = bored_game()
  game.school.marbles.deliver(:clay, 1)
  game.shop.till = 2560
  tab = open_game(game)
  tab.click("Ring the bell")
  expect text_of(tab, "#till") == "$25.00"
  tab.click("Grow")
  tab.click("Move in for $20.00")
  tab.click("Playground")
  tab.click("Sponsor it for 75¢")
  tab.click("Ring the bell")
  expect text_of(tab, ".receipt dt")
    == "0 sold | Moving | Tournament fee | Fee refunded | Rent | For the week"
  expect text_of(tab, ".receipt dd") == "0¢ | −$20.00 | −75¢ | 75¢ | −$1.00 | −$21.00"
  expect text_of(tab, "#till") == "$4.00"
}

// Child 7 has beaten Child 2 three times, and has seen a good deal of Clay.
fn game_with_a_champion() -> Game {
  var game = plain_game()
  give(edit game.school, 7, :clay, 30)
  give(edit game.school, 7, :peppermint, 2)
  give(edit game.school, 2, :clay, 4)
  game.school.children[7].see(:clay, 48)
  game.school.children[7].receive(125)
  game.school.children[2].cheer(-90)
  build_grudge(edit game.school, 2, against: 7)
  game
}

test "the roll starts with the biggest pouch, and can be searched" {
  tab = open_game(game_with_a_champion())
  tab.click("Children")
  expect text_of(tab, "tbody tr:nth-child(1) > *") == "Child 7 | Playing | 2 | 32 | 44 | $1.25 | 1"
  expect text_of(tab, "tbody tr:nth-child(2) > *") == "Child 2 | Bored | 2 | 4 | 44 | 0¢ | 0"
  tab.type("Find a child", "59")
  wait(1s)
  expect text_of(tab, "tbody tr > *") == "Child 59 | Jumping rope | 2 | 0 | 44 | 0¢ | 0"
}

test "a child's card opens from the yard or the roll" {
  tab = open_game(game_with_a_champion())
  tab.click(css(".pupil[data-tip='Child 7']"))
  expect text_of(tab, "dialog dd") == "44 | 100 | $1.25 | 18¢"
  expect text_of(tab, "#savings") == "Saves up to 72¢. The rest of an allowance goes on sweets."
  expect text_of(tab, "dialog li strong") == "30 Clay | 0 Cat's Eye | 2 Peppermint"
  expect text_of(tab, "dialog li:first-child small") == "seen 48 lately, so worth 12¢"
  expect text_of(tab, ".grudges") == "Won't play: nobody | Refused by: Child 2"
  tab.click("Close")
  tab.click("Children")
  tab.click("Child 2")
  expect text_of(tab, "#standing") == "Grade 2 · Bored · Won 0, lost 3"
  expect text_of(tab, ".grudges") == "Won't play: Child 7 | Refused by: nobody"
  tab.press("escape")
  expect tab.count(css("dialog")) == 0
}

test "a hoarder still has what the shop paid them a week later, and their card gives their cap" {
  var game = plain_game()
  remake_child(edit game.school, 0, grade: 3, zeal: 0)
  give(edit game.school, 0, :clay, 22)
  game.school.children[0].see(:clay, 228)
  game.shop.jar(:clay) = Jar { price: 99, offer: 20 }
  tab = open_game(game)
  for _ in 0..2 {
    tab.click("Ring the bell")
    tab.click(css(".pupil[data-tip='Child 0']"))
    expect tab.texts(css("dialog dd"))[2..] == ["$2.60", "20¢"]
    expect text_of(tab, "#savings").starts_with("Saves up to 80¢.")
    tab.click("Close")
  }
}

test "a card that's opened in the middle of a week says that it's behind the yard" {
  tab = open_game(Game(1))
  tab.click("Watch")
  tab.click("Ring the bell")
  wait(9s)
  tab.click(css(".pupil:has(.crown)"))
  expect text_of(tab, "#behind") == "This is how things stood when the week began."
  wait(3s)
  expect tab.count(css("#standing")) == 1 and tab.count(css("#behind")) == 0
}

test "at every scene, a card agrees with the yard, or says that it's from before the week" {
  tab = open_game(Game(each(1, 2)))
  tab.click("Watch")
  tab.click("Ring the bell")
  for _ in 0..6 {
    wait(2200ms)
    tab.click(css(".pupil:has(.crown)"))
    on_card = tab.texts(css("dialog li strong")).filter_map(it => it.cut(' ').0.to_int()).sum()
    is_behind = tab.count(css("#behind")) == 1
    expect is_behind or text_of(tab, ".pupil:has(.crown) .count") == "{on_card}"
    tab.click("Close")
    expect not is_behind or tab.is_visible("Skip ahead")
  }
}

test "the bars are in order of size, and stack each kind to scale" {
  var game = game_with_a_champion()
  give(edit game.school, 7, :clay, 18)
  for _ in 0..2 { game.school.marbles.award(30, 7) }
  tab = open_game(game)
  tab.click("Who owns what")
  expect text_of(tab, "#wealth")
    .starts_with("The children have 54 marbles, and the top five hold 100%")
  (first, second) = (".bar[transform='translate(0 0)']", ".bar[transform='translate(12 0)']")
  expect tab.attribute(css(first), "data-tip") == "Child 7: 50"
  expect tab.attribute(css("{first} .slice[y='6']"), "height") == "144"
  expect tab.attribute(css("{first} .slice[y='0']"), "height") == "6"
  expect tab.attribute(css("{second} .slice"), "height") == "12"
  expect text_of(tab, ".travelers")
    == "Peppermint No. 31 has been won 2 times, and Child 7 has it now."
}

test "the ledger draws each line from its own figures" {
  ledger = [
    Entry { week: 11, till: 0, players: 60, skippers: 0, rates: List.filled(10, 60) },
    Entry {
      week: 12,
      till: 400,
      players: 30,
      skippers: 20,
      rates: List.filled_by(10, at => at * 15),
    },
  ]
  tab = open_game(Game { ..Game(1), ledger })
  tab.click("Ledger")
  expect tab.attribute(css(".players"), "points") == "0,0 300,60"
  expect tab.attribute(css(".skippers"), "points") == "0,120 300,80"
  expect tab.attribute(css(".till"), "points") == "0,120 300,0"
  expect tab.attribute(css("polyline.rate:last-child"), "points") == "0,0 300,60"
  expect text_of(tab, ".axis") == "60 | 0 | $4.00 | 0¢ | 60¢ | 0¢"
  expect text_of(tab, ".year") == "Y2 | Y2 | Y2"
}

test "the chart of worth spans its panel above its legend, and the other two line up" {
  set_time_limit(120s)
  tab = open_game(new_game_at(:emporium))
  tab.click("Ring the bell")
  tab.click("Ledger")

  // At 1080, the two are side by side, and only the first has a caption of two lines.
  for (width, is_side_by_side) in [(1366, true), (1080, true), (390, false)] {
    tab.resize(width, 768)
    panel = tab.bounding_box(css("[role=tabpanel]:has(.chart)"))
    [craze, till, worth] = tab.bounding_boxes(css(".chart")) else panic("there are three charts")
    expect (worth.x, worth.width) == (panel.x, panel.width) and worth.height > 2.0 * till.height
    expect tab.bounding_box(css(".rate[stroke='#b9774e']")).width > 0.85 * panel.width
    expect tab.bounding_box(css(".legend")).y >= worth.y + worth.height
    expect (craze.width, craze.height) == (till.width, till.height)
    expect if is_side_by_side { craze.y == till.y } else { craze.x == till.x }
  }
}

test "every record can be opened when nobody has a marble" {
  tab = open_game(plain_game())
  tab.click("Ledger")
  expect tab.is_visible("The ledger will have something to show after your first week.")
  tab.click("Who owns what")
  expect tab.count(css(".bar")) == 60 and tab.count(css(".slice")) == 0
}

test "an edition is among the pouches under its own number, but off the chart of worth" {
  var game = game_with_editions(:firefly, 1)
  _ = game.play_week()
  game.school.marbles.award(26, 7)
  tab = open_game(game)
  tab.click("Who owns what")
  expect text_of(tab, ".legend span").ends_with("Dragon's Eye | Moonstone | Firefly")
  expect tab.texts(css(".travelers li"))[0]
    == "Firefly No. 3 has been won 1 time, and Child 7 has it now."
  tab.click("Ledger")
  expect text_of(tab, ".legend span").ends_with("Dragon's Eye")
    and tab.count(css("polyline.rate")) == 10
}
