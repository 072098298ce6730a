import test_tabs { BrowserTab, css, wait }
import ../page_helpers { open_game, store_save, stored_game, tab_to, text_of }
import ../rules/cup_helpers { game_before_a_final }
import ../rules/game { Game }
import ../rules/helpers {
  bored_game, build_grudge, game_with_a_champion, give, give_moonstones, plain_game, remake_child,
}
import ../rules/kinds { Kind }
import ../rules/shop { Jar, Sponsorship }
import ../saved { early_save_of }

with test_tabs

test "a child's card opens from the yard or the roll" {
  tab = open_game(game_with_a_champion())
  tab.click(css(".pupil[data-tip='Child 7']"))
  expect text_of(tab, "dialog dd") == "44 | 100 | $1.25 | 18¢"
  expect text_of(tab, "#savings") == "Saves up to 72¢. The rest of an allowance goes on sweets."
  expect text_of(tab, "dialog li strong") == "30 Clay | 0 Cat's Eye | 2 Peppermint"
  expect text_of(tab, "dialog li:first-child small") == "seen 48 lately, so worth 12¢"
  expect text_of(tab, ".grudges") == "Won't play: nobody | Refused by: Child 2"
  tab.click("Close")
  tab.click("Children")
  tab.click("Child 2")
  expect text_of(tab, "#standing") == "Grade 2 · Bored · Won 0, lost 3"
  expect text_of(tab, ".grudges") == "Won't play: Child 7 | Refused by: nobody"
  tab.press("escape")
  expect tab.count(css("dialog")) == 0
}

test "a hoarder still has what the shop paid them a week later, and their card gives their cap" {
  var game = plain_game()
  remake_child(edit game.school, 0, grade: 3, zeal: 0)
  give(edit game.school, 0, :clay, 22)
  game.school.children[0].see(:clay, 228)
  game.shop.jar(:clay) = Jar { price: 99, offer: 20 }
  tab = open_game(game)
  for _ in 0..2 {
    tab.click("Ring the bell")
    tab.click(css(".pupil[data-tip='Child 0']"))
    expect tab.texts(css("dialog dd"))[2..] == ["$2.60", "20¢"]
    expect text_of(tab, "#savings").starts_with("Saves up to 80¢.")
    tab.click("Close")
  }
}

test "a card that's opened in the middle of a week says that it's behind the yard" {
  tab = open_game(Game(1))
  tab.click("Watch")
  tab.click("Ring the bell")
  wait(9s)
  tab.click(css(".pupil:has(.crown)"))
  expect text_of(tab, "#behind") == "This is how things stood when the week began."
  wait(3s)
  expect tab.count(css("#standing")) == 1 and tab.count(css("#behind")) == 0
}

test "at every scene, a card agrees with the yard, or says that it's from before the week" {
  tab = open_game(Game(each(1, 2)))
  tab.click("Watch")
  tab.click("Ring the bell")
  for _ in 0..6 {
    wait(2200ms)
    tab.click(css(".pupil:has(.crown)"))
    on_card = tab.texts(css("dialog li strong")).filter_map(it => it.cut(' ').0.to_int()).sum()
    is_behind = tab.count(css("#behind")) == 1
    expect is_behind or text_of(tab, ".pupil:has(.crown) .count") == "{on_card}"
    tab.click("Close")
    expect not is_behind or tab.is_visible("Skip ahead")
  }
}

// It's a year's last week. Ada and Bea play at recess, and Cass comes out only for the cup.
fn game_of_three(seed: Int) -> Game {
  var game = bored_game(seed: seed, week: 11)
  for (seat, name, grade, zeal, kind, count) in [
    (0, "Ada", 2, 100, Kind.clay, 6),
    (1, "Bea", 2, 100, Kind.cats_eye, 6),
    (2, "Cass", 6, 0, Kind.clay, 9),
  ] {
    remake_child(edit game.school, seat, name: name, grade: grade, zeal: zeal)
    give(edit game.school, seat, kind, count)
    game.school.children[seat].see(kind, 48)
  }

  game.school.marbles.deliver(:peppermint, 1)
  game.shop.sponsor(game.school.marbles, Sponsorship { cup: :open, prize: :peppermint })
  game
}

// With this seed it rains, and Ada and Bea play on Monday and swap on Tuesday.
const rainy_seed = 667

// Opens a card from the roll by the keyboard, and reads its games.
fn games_on_card(tab: BrowserTab, name: Str) -> Text {
  tab_to(tab, "Find a child")
  tab.type("Find a child", name)
  wait(1s)
  tab_to(tab, name)
  tab.press("enter")
  games = text_of(tab, "#games :is(li, p)")
  tab.press("escape")
  games
}

test "a card's games outlast a summer and a reload, and the keyboard can reach them" {
  set_time_limit(120s)
  tab = open_game(game_of_three(rainy_seed))
  tab.click("Ring the bell")
  tab.reload()
  tab_to(tab, "Begin year 2")
  tab.press("enter")
  tab_to(tab, "Last week")
  tab.press("right")
  expect games_on_card(tab, "Ada")
    == "Monday: won 2 marbles from Bea | Open Cup: lost 3 marbles to Cass"
  expect games_on_card(tab, "Bea")
    == "Monday: lost 2 marbles to Ada | Open Cup: lost 2 marbles to Cass"
  newcomer = stored_game(tab).school.children[2].nature.name
  expect newcomer != "Cass" and games_on_card(tab, newcomer) == "No games last week."
  expect games_on_card(tab, "Child 30") == "No games last week."
}

test "each game of a final is on both cards, and the gossip has the score" {
  tab = open_game(game_before_a_final(:beginners_bea_ada_bea))
  tab.click("Ring the bell")
  tab.reload()
  expect tab.is_visible("Bea won the Beginners' Cup 2–1, and your Galaxy.")
  tab.click("Children")
  for (name, record, games) in [
    (
      "Bea",
      "Won 2, lost 1",
      ["won 4 marbles from Ada", "lost 6 marbles to Ada", "won 4 marbles from Ada"],
    ),
    (
      "Ada",
      "Won 1, lost 2",
      ["lost 4 marbles to Bea", "won 6 marbles from Bea", "lost 4 marbles to Bea"],
    ),
  ] {
    tab.click(name)
    expect text_of(tab, "#standing").ends_with(record)
    expect tab.texts(css("#games li")) == games.map(game => "Beginners' Cup: {game}")
    tab.click("Close")
  }
}

test "a new shop and an early save have no list of games until a week is played" {
  tab = open_game(Game(1))
  if each(false, true) { store_save(tab, early_save_of(Game(1))) }
  for lists in [0, 1] {
    tab.click(css(".pupil:has(.crown)"))
    expect tab.count(css("#standing")) == 1 and tab.count(css("#games")) == lists
    tab.click("Close")
    tab.click("Ring the bell")
  }
}

// Child 0 has three Moonstones and Child 1 has 30 Clay. One more defeat will be Child 0's last.
fn game_for_a_moonstone(seed: Int) -> Game {
  var game = plain_game(seed: seed)
  give_moonstones(edit game.school, 0, [9, 3, 7])
  give(edit game.school, 1, :clay, 30)
  remake_child(edit game.school, 1, talent: 100, grade: 5)
  build_grudge(edit game.school, 0, against: 1, defeats: 2)
  game
}

test "a loser gives up their lowest number, and the tab and both cards say so" {
  tab = open_game(game_for_a_moonstone(1))
  tab.click("Ring the bell")
  tab.click("Editions")
  expect text_of(tab, "#edition-moonstone li:has(button)")
    == "No. 3 Child 1 | No. 7 Child 0 | No. 9 Child 0"
  for (number, numbers) in [(3, "No. 3"), (7, "Nos. 7, 9")] {
    tab.click(css("#edition-moonstone li:nth-child({number}) button"))
    expect text_of(tab, "dialog .numbers") == numbers
    tab.click("Close")
  }
}
