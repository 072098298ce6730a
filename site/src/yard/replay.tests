import ../rules/child { Pastime }
import ../rules/cup_helpers {
  ada, bea, game_before_a_cup, game_before_a_final, game_before_a_full_cup,
}
import ../rules/game { Game }
import ../rules/helpers { build_grudge }
import ../rules/shop { Sponsorship }
import ../rules/shopkeepers { mind_the_shop }
import ./scene { has_room_for_everyone }

test "every scene of a year has room for everyone, and a caption of its own" {
  var game = Game(each(1, 2))
  for _ in 0..14 {
    mind_the_shop(edit game)
    before = game.school
    shown = scenes(before, game.play_week())
    expect shown.all(scene => has_room_for_everyone(scene))
    expect Set.of(shown.map(scene => scene.caption)).size == shown.size
  }
}

test "what a child is shown to win is what their pouch gains by the next scene" {
  var game = Game(1)
  before = game.school
  shown = scenes(before, game.play_week())
  (monday, tuesday) = (shown[1], shown[2])
  expect monday.rings.size > 10
  for seat in all_seats() {
    gain = tuesday.pouches[seat].total() - monday.pouches[seat].total()
    if gain > 0 { expect monday.actors[seat].bubble == :words("+{gain}") }
    if gain < 0 { expect monday.tosses.any(toss => toss.from == seat) }
  }
}

test "the captions give the takings, and name each round of a tournament" {
  var game = Game(1)
  game.shop.sponsor(game.school.marbles, Sponsorship { cup: :open, prize: :cats_eye })
  before = game.school
  captions = scenes(before, game.play_week()).map(scene => scene.caption)

  // The jars sell out: 30 Clay at 6¢, and 19 Cat's Eyes at 12¢.
  expect captions[0] == "The shop opens: 49 marbles sold, for $4.08"
  expect captions[5..8]
    == ["Open Cup: the first round", "Open Cup: the semifinals", "Open Cup: the final"]
}

fn cup_scenes(take game: Game) -> List<Scene> {
  before = game.school
  scenes(before, game.play_week()).filter(scene => scene.has_bunting)
}

test "with eight entrants, the final's three games follow the semifinals" {
  shown = cup_scenes(game_before_a_full_cup())
  expect shown.map(scene => (scene.caption, scene.rings.size)) == [
    ("Open Cup: the first round", 4),
    ("Open Cup: the semifinals", 2),
    ("Open Cup: the final, game 1", 1),
    ("Open Cup: the final, game 2", 1),
    ("Open Cup: the final, game 3", 1),
    ("Child 4 wins the Open Cup!", 0),
  ]
}

test "with five entrants, one finalist plays three games, and the other only the final" {
  shown = cup_scenes(game_before_a_cup([12; 5], seed: each(0..4), is_best_of_three: false))
  expect shown.size == 4
  expect shown[..3].map(scene => (scene.caption, scene.rings.size)) == [
    ("Open Cup: the first round", 2),
    ("Open Cup: the semifinals", 1),
    ("Open Cup: the final", 1),
  ]
  finalists = all_seats().filter(seat => shown[2].actors[seat].pose == :shooting)
  games = finalists.map(seat => shown.count(scene => scene.actors[seat].pose == :shooting))
  expect games.sorted() == [1, 3]
}

test "with three entrants, the cup begins at the semifinals" {
  shown = cup_scenes(game_before_a_cup([12; 3], is_best_of_three: false))
  expect shown.size == 3
  expect shown[..2].map(scene => (scene.caption, scene.rings.size))
    == [("Open Cup: the semifinals", 1), ("Open Cup: the final", 1)]
}

test "with two entrants the cup begins at game 1, and each game shows its own pouches and stake" {
  shown = cup_scenes(game_before_a_final(:bea_ada_bea))
  expect shown[0].caption == "Open Cup: the final, game 1"
  expect shown.map(scene => scene.pouches[bea].total()) == [12, 16, 10, 15]
  expect shown[0].actors[bea].bubble == :words("+4") and shown[1].actors[ada].bubble == :words("+6")
  expect shown[2].actors[bea].bubble == :words("+4")
}

test "a finalist's refusal is shown in place of the game that they refuse" {
  var game = game_before_a_final(:ada_ada)
  build_grudge(edit game.school, bea, against: ada, defeats: 2)
  shown = cup_scenes(game)
  expect shown.map(scene => scene.caption)
    == ["Open Cup: the final, game 1", "Open Cup: the final, game 2", "Ada wins the Open Cup!"]
  expect shown[1].actors[bea].bubble == :words("No way!") and shown[1].tosses.is_empty()
}

type Headcount = Int where 0 <= it <= 60

test "however a recess turns out, those with no game are marked, and no two of them face each other" (
  players: Headcount,
  readers: Headcount,
  games: Headcount,
) {
  pastimes = all_seats().map(seat => {
    if seat < players {
      Pastime.marbles
    } else if seat < players + readers {
      :comics
    } else {
      :rope
    }
  })

  bouts = List.filled_by(min(games, players / 2), at => {
    Bout { winner: 2 * at, loser: 2 * at + 1, marbles_won: 1, prize: :clay, is_last_marble: false }
  })

  scene = playtime(Round { pouches: List.filled(60, Tally {}), pastimes, bouts }, "Monday")
  expect has_room_for_everyone(scene)
  unmatched = scene.actors[2 * bouts.size..players]
  for one in unmatched {
    expect one.faces_left
      or not unmatched.any(other => other.faces_left and other.spot.x > one.spot.x)
  }

  for seat, actor in scene.actors {
    expect (actor.bubble == :words("Left out")) == (2 * bouts.size <= seat < players)
  }
}
