import ../rules/counter { Morning }
import ../rules/cup_helpers {
  Winners, ada, bea, game_before_a_cup, game_before_a_final, game_before_a_full_cup,
}
import ../rules/helpers {
  bored_game, build_grudge, game_before_cass_leaves, game_with_editions, give, plain_game,
  plain_school, show_everyone,
}
import ../rules/round { Refusal, Round }
import ../rules/shop { Sponsorship }
import ./receipt { Spending }
import ./report { Report }

fn bout(winner: Seat, loser: Seat, marbles_won: Size, is_last_marble: Bool = false) -> Bout {
  Bout { winner, loser, marbles_won, prize: :clay, is_last_marble }
}

fn gossip(before: Game, recesses: List<Round>, after: Game) -> List<Text> {
  week = Week { morning: Morning {}, recesses, tournament: none }
  stories(before, week, after).map(story => story.text)
}

fn game_having_seen(clay: Size) -> Game {
  var game = plain_game()
  show_everyone(edit game.school, :clay, clay)
  game
}

test "a roll call reads as a sentence" {
  school = plain_school()
  expect roll_call(school, [1]) == "Child 1" and roll_call(school, [1, 2]) == "Child 1 and Child 2"
  expect roll_call(school, [1, 2, 3, 4, 5]) == "Child 1, Child 2, Child 3 and 2 others"
}

test "the gossip counts losses against winnings, and names who went bust or was refused" {
  game = game_having_seen(100)
  bouts: List<Bout> = [bout(1, 2, 9), bout(3, 1, 5), bout(3, 4, 1, is_last_marble: true)]
  refusals = [Seat(7), 8, 7].map(asker => Refusal { asker, refuser: 0 })
  expect gossip(game, [Round { ..Round.begin(game.school), bouts, refusals }], game) == [
    "Child 3 won the most, and is 6 marbles up.",
    "Child 4 lost everything, and took up jump rope.",
    "Child 7 has won too often, and was turned away at 2 recesses.",
  ]
}

test "a kind is talked about when its standing changes" {
  (rare, liked, common) = (game_having_seen(0), game_having_seen(48), game_having_seen(108))
  expect gossip(rare, [], liked)
    == ["Too many have seen Clay for it to be a treasure. It's worth 12¢ now."]
  expect gossip(liked, [], common)
    == ["Clay is everywhere, and nobody is impressed. It's worth 6¢ now."]
  expect gossip(liked, [], rare)[0].contains("a treasure again")
  expect gossip(liked, [], liked).is_empty()
}

test "a treasure that changes hands is news" {
  game = game_having_seen(0)
  recess = Round { ..Round.begin(game.school), bouts: [bout(1, 2, 1)] }
  expect gossip(game, [recess], game)[1] == "Child 2 lost a precious Clay to Child 1."
}

test "the cup is the first news, and its games count toward the rest" {
  before = game_before_a_final(:ada_ada, beas_clay: 1)
  var game = copy before
  week = game.play_week()
  expect stories(before, week, game).map(story => story.text) == [
    "Ada won the Open Cup 1–0, and your Galaxy.",
    "Ada won the most, and is 1 marble up.",
    "Bea lost a precious Clay to Ada.",
    "Bea lost everything, and took up jump rope.",
  ]
}

fn cup_news(take game: Game) -> Text {
  before = game
  (cup_story(before, game.play_week()) else panic("a cup was sponsored")).text
}

test "the gossip gives a final's score, with the champion's games first" {
  expect cup_news(game_before_a_final(:ada_ada)) == "Ada won the Open Cup 2–0, and your Galaxy."
  expect cup_news(game_before_a_final(:beginners_bea_ada_bea))
    == "Bea won the Beginners' Cup 2–1, and your Galaxy."
  expect cup_news(game_before_a_final(:ada_ada, beas_clay: 1))
    == "Ada won the Open Cup 1–0, and your Galaxy."
  expect cup_news(game_before_a_final(:bea_ada_ada, beas_clay: 1))
    == "Ada won the Open Cup 2–1, and your Galaxy."
}

test "the score leaves out the earlier rounds" {
  expect cup_news(game_before_a_full_cup()) == "Child 4 won the Open Cup 2–1, and your Galaxy."
}

test "the gossip says who refused, only when that ended the final" {
  (winners, earlier_defeats, news) = each(
    (Winners.ada_ada, 2, "Ada won the Open Cup 1–0, and your Galaxy. Bea refused to play on."),
    (Winners.bea_ada_bea, 2, "Ada won the Open Cup 1–1, and your Galaxy. Bea refused to play on."),
    (Winners.ada_ada, 1, "Ada won the Open Cup 2–0, and your Galaxy."),
  )
  var game = game_before_a_final(winners)
  build_grudge(edit game.school, bea, against: ada, defeats: earlier_defeats)
  expect cup_news(game) == news
}

test "a final of either length that was refused before any game has no score, and says who refused" {
  var game = game_before_a_final(:ada_ada, is_best_of_three: each(false, true))
  build_grudge(edit game.school, bea, against: ada)
  expect cup_news(game) == "Ada won the Open Cup, and your Galaxy. Bea refused to play the final."
}

test "a refusal in a semifinal isn't told of a final that was played out" {
  (is_best_of_three, score) = each((false, ""), (true, " 2–0"))
  var game = game_before_a_cup([30, 12, 12, 12], is_best_of_three: is_best_of_three)
  for rival in 0..3 { build_grudge(edit game.school, 3, against: rival) }
  cup = (copy game).play_week().tournament else panic("the cup was held")
  expect cup.bracket.size == 1 and cup.bracket[0].refusals.size == 1
  expect cup_news(game) == "Bea won the Open Cup{score}, and your Galaxy."
}

// An entrant's Clay, and how often each of the first four has beaten them.
data Entrant { clay: Size, defeats: [u8; 4] } where 1 <= clay <= 12

type Entrants = List<Entrant> where 2 <= it.size <= 5

test "whatever the grudges, the gossip tells of a final as the champion's card does" (
  seed: u32,
  entrants: Entrants,
  is_best_of_three: Bool,
) {
  var game = bored_game(seed: seed)
  for seat, entrant in entrants {
    give(edit game.school, seat, :clay, entrant.clay)
    for rival, defeats in entrant.defeats {
      if rival == seat { continue }
      build_grudge(edit game.school, seat, against: rival, defeats: defeats % 4)
    }
  }

  game.school.marbles.deliver(:clay, 1)
  game.shop.sponsor(game.school.marbles, Sponsorship { cup: :open, prize: :clay, is_best_of_three })
  before = game
  week = game.play_week()
  cup = week.tournament else panic("the cup was held")
  card = Report(Spending {}, before, week, game).games_of(cup.champion) else panic("it has games")
  final = card.filter(it => (it.occasion, it.opponent) == ("Open Cup", "Child {cup.runner_up}"))
  (won, lost) = (final.count(it => it.gain > 0), final.count(it => it.gain < 0))
  was_played_out = won == 1 + Int(is_best_of_three) or cup.pouches[cup.runner_up].total() == 0

  news = cup_news(before)
  expect news.starts_with("Child {cup.champion} won the Open Cup")
  expect news.contains("–") == (is_best_of_three and not final.is_empty())
  expect news.contains("–") == news.contains(" {won}–{lost},")
  expect news.ends_with("and your Clay.") == was_played_out
  expect news.ends_with("Child {cup.runner_up} refused to play the final.") == final.is_empty()
  expect news.ends_with("Child {cup.runner_up} refused to play on.")
    == (not was_played_out and not final.is_empty())
}

test "the gossip tells once that an edition is Lost" {
  var game = game_before_cass_leaves(true), news = List<Text>()
  for _ in 0..2 {
    before = game
    _ = game.play_week()
    news.append(gossip(before, [], game).filter(text => text.contains("Lost")))
    expect news == ["Moonstone is Lost. With 13 left, it can never be a Classic."]
  }
}

test "the gossip tells when an edition is no longer a treasure" {
  before = game_with_editions(:moonstone, 1)
  var after = copy before
  show_everyone(edit after.school, :moonstone, 9)
  expect gossip(before, [], after)
    == ["Too many have seen Moonstone for it to be a treasure. It's worth 34¢ now."]
}
