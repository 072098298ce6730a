import test_tabs { BrowserTab, css, wait }
import ../page_helpers { open_game, store_save, stored_game, tab_to, text_of }
import ../rules/cup_helpers { game_before_a_final }
import ../rules/game { Game }
import ../rules/helpers {
  bored_game, build_grudge, game_with_editions, give, give_moonstones, plain_game, remake_child,
}
import ../rules/kinds { Kind }
import ../rules/shop { Sponsorship }
import ../saved { early_save_of }

with test_tabs

// It's a year's last week. Ada and Bea play at recess, and Cass comes out only for the cup.
fn game_of_three(seed: Int) -> Game {
  var game = bored_game(seed: seed, week: 11)
  for (seat, name, grade, zeal, kind, count) in [
    (0, "Ada", 2, 100, Kind.clay, 6),
    (1, "Bea", 2, 100, Kind.cats_eye, 6),
    (2, "Cass", 6, 0, Kind.clay, 9),
  ] {
    remake_child(edit game.school, seat, name: name, grade: grade, zeal: zeal)
    give(edit game.school, seat, kind, count)
    game.school.children[seat].see(kind, 48)
  }

  game.school.marbles.deliver(:peppermint, 1)
  game.shop.sponsor(game.school.marbles, Sponsorship { cup: :open, prize: :peppermint })
  game
}

// With this seed it rains, and Ada and Bea play on Monday and swap on Tuesday.
const rainy_seed = 667

// Opens a card from the roll by the keyboard, and reads its games.
fn games_on_card(tab: BrowserTab, name: Str) -> Text {
  tab_to(tab, "Find a child")
  tab.type("Find a child", name)
  wait(1s)
  tab_to(tab, name)
  tab.press("enter")
  games = text_of(tab, "#games :is(li, p)")
  tab.press("escape")
  games
}

test "a card's games outlast a summer and a reload, and the keyboard can reach them" {
  set_time_limit(120s)
  tab = open_game(game_of_three(rainy_seed))
  tab.click("Ring the bell")
  tab.reload()
  tab_to(tab, "Begin year 2")
  tab.press("enter")
  tab_to(tab, "Last week")
  tab.press("right")
  expect games_on_card(tab, "Ada")
    == "Monday: won 2 marbles from Bea | Open Cup: lost 3 marbles to Cass"
  expect games_on_card(tab, "Bea")
    == "Monday: lost 2 marbles to Ada | Open Cup: lost 2 marbles to Cass"
  newcomer = stored_game(tab).school.children[2].nature.name
  expect newcomer != "Cass" and games_on_card(tab, newcomer) == "No games last week."
  expect games_on_card(tab, "Child 30") == "No games last week."
}

test "each game of a final is on both cards, and the gossip has the score" {
  tab = open_game(game_before_a_final(:beginners_bea_ada_bea))
  tab.click("Ring the bell")
  tab.reload()
  expect tab.is_visible("Bea won the Beginners' Cup 2–1, and your Galaxy.")
  tab.click("Children")
  for (name, record, games) in [
    (
      "Bea",
      "Won 2, lost 1",
      ["won 4 marbles from Ada", "lost 6 marbles to Ada", "won 4 marbles from Ada"],
    ),
    (
      "Ada",
      "Won 1, lost 2",
      ["lost 4 marbles to Bea", "won 6 marbles from Bea", "lost 4 marbles to Bea"],
    ),
  ] {
    tab.click(name)
    expect text_of(tab, "#standing").ends_with(record)
    expect tab.texts(css("#games li")) == games.map(game => "Beginners' Cup: {game}")
    tab.click("Close")
  }
}

test "a new shop and an early save have no list of games until a week is played" {
  tab = open_game(Game(1))
  if each(false, true) { store_save(tab, early_save_of(Game(1))) }
  for lists in [0, 1] {
    tab.click(css(".pupil:has(.crown)"))
    expect tab.count(css("#standing")) == 1 and tab.count(css("#games")) == lists
    tab.click("Close")
    tab.click("Ring the bell")
  }
}

// Child 0 has three Moonstones and Child 1 has 30 Clay. One more defeat will be Child 0's last.
fn game_for_a_moonstone(seed: Int) -> Game {
  var game = plain_game(seed: seed)
  give_moonstones(edit game.school, 0, [9, 3, 7])
  give(edit game.school, 1, :clay, 30)
  remake_child(edit game.school, 1, talent: 100, grade: 5)
  build_grudge(edit game.school, 0, against: 1, defeats: 2)
  game
}

test "a loser gives up their lowest number, and the tab and both cards say so" {
  tab = open_game(game_for_a_moonstone(1))
  tab.click("Ring the bell")
  tab.click("Editions")
  expect text_of(tab, "#edition-moonstone li:has(button)")
    == "No. 3 Child 1 | No. 7 Child 0 | No. 9 Child 0"
  for (number, numbers) in [(3, "No. 3"), (7, "Nos. 7, 9")] {
    tab.click(css("#edition-moonstone li:nth-child({number}) button"))
    expect text_of(tab, "dialog .numbers") == numbers
    tab.click("Close")
  }
}

test "the keyboard alone can commission an edition and open an owner's card" {
  set_time_limit(120s)
  var game = game_with_editions(:moonstone, 1)
  give_moonstones(edit game.school, 4, [2])
  tab = open_game(game)
  tab_to(tab, "Jars")
  tab.press("left")
  tab_to(tab, "Commission Firefly for $12.00")
  tab.press("enter")
  expect text_of(tab, "#till") == "$188.00" and tab.is_focused(css("#edition-firefly"))
  tab_to(tab, "Child 4")
  tab.press("enter")
  expect text_of(tab, "dialog :is(h2, .numbers)") == "Child 4 | No. 2"
}
