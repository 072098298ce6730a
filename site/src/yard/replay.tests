import ../rules/balance { mind_the_jars, mind_the_playground }
import ../rules/game { Game }
import ../rules/shop { Sponsorship }
import ./scene { has_room_for_everyone }

test "every scene of a year has room for everyone, and a caption of its own" {
  var game = Game(each(1, 2))
  for _ in 0..14 {
    mind_the_jars(edit game)
    mind_the_playground(edit game)
    before = game.school
    shown = scenes(before, game.play_week())
    expect shown.all(scene => has_room_for_everyone(scene))
    expect Set.of(shown.map(scene => scene.caption)).size == shown.size
  }
}

test "what a child is shown to win is what their pouch gains by the next scene" {
  var game = Game(1)
  before = game.school
  shown = scenes(before, game.play_week())
  (monday, tuesday) = (shown[1], shown[2])
  expect monday.rings.size > 10
  for seat in all_seats() {
    gain = tuesday.pouches[seat].total() - monday.pouches[seat].total()
    if gain > 0 { expect monday.actors[seat].bubble == :words("+{gain}") }
    if gain < 0 { expect monday.tosses.any(toss => toss.from == seat) }
  }
}

test "the captions give the takings, and name each round of a tournament" {
  var game = Game(1)
  game.shop.sponsor(game.school.marbles, Sponsorship { cup: :open, prize: :cats_eye })
  before = game.school
  captions = scenes(before, game.play_week()).map(scene => scene.caption)

  // The jars sell out: 30 Clay at 6¢, and 19 Cat's Eyes at 12¢.
  expect captions[0] == "The shop opens: 49 marbles sold, for $4.08"
  expect captions[5..8]
    == ["Open Cup: the first round", "Open Cup: the semifinals", "Open Cup: the final"]
}
