import ./cup_helpers { Winners, ada, bea, game_before_a_cup, game_before_a_final }
import ./game { Game }
import ./helpers { build_grudge, give_moonstones }
import ./tournament { Tournament }

fn play_cup(edit game: Game) -> Tournament {
  game.play_week().tournament else panic("there were enough entrants")
}

// Who won each game of the final, and how many marbles.
fn results(cup: Tournament) -> List<(Int, Int)> {
  cup.final.flat_map(round => round.bouts).map(bout => (Int(bout.winner), Int(bout.marbles_won)))
}

fn clay_and_galaxies(game: Game) -> List<(Int, Int)> {
  pouches = game.school.marbles.pouches()[..2]
  pouches.map(pouch => (Int(pouch.of(:clay)), Int(pouch.of(:galaxy))))
}

test "a finalist who wins the first two games plays no third" {
  var game = game_before_a_final(:ada_ada)
  expect results(play_cup(edit game)) == [(ada, 4), (ada, 3)]
  expect clay_and_galaxies(game) == [(37, 1), (5, 0)]
}

test "each of three games has its own stake, and counts as a win and a loss" {
  var game = game_before_a_final(:beginners_bea_ada_bea)
  expect results(play_cup(edit game)) == [(bea, 4), (ada, 6), (bea, 4)]
  expect clay_and_galaxies(game) == [(28, 0), (14, 1)]
  expect game.school.children[..2].map(child => (child.wins, child.losses)) == [(1, 2), (2, 1)]
}

test "a finalist who loses their last marble has lost the final" {
  var at_once = game_before_a_final(:ada_ada, beas_clay: 1)
  var at_last = game_before_a_final(:bea_ada_ada, beas_clay: 1)
  expect results(play_cup(edit at_once)) == [(ada, 1)]
  expect results(play_cup(edit at_last)) == [(bea, 1), (ada, 1), (ada, 1)]
  for game in [at_once, at_last] {
    expect clay_and_galaxies(game) == [(31, 1), (0, 0)] and game.school.pastimes()[bea] == :rope
  }
}

test "each game of a final takes the loser's lowest number" {
  // With this seed, Ada wins both games.
  var game = game_before_a_cup([30, 0]), rng = random.new(10)
  give_moonstones(edit game.school, bea, [9, 3, 7])
  var after_one = copy game.school, same_rng = copy rng
  _ = play_final(edit after_one, ada, bea, 1, edit same_rng)
  expect after_one.marbles.numbers(:child(ada), :moonstone) == [3]
  (final, champion) = play_final(edit game.school, ada, bea, 2, edit rng)
  expect champion == ada and final.size == 2
  expect game.school.marbles.numbers(:child(ada), :moonstone) == [3, 7]
  expect game.school.marbles.numbers(:child(bea), :moonstone) == [9]
}

test "a finalist drops out at their third defeat by the other, even when the score is level" {
  (winners, earlier_defeats, games) =
    each((Winners.ada_ada, 3, 0), (Winners.ada_ada, 2, 1), (Winners.bea_ada_bea, 2, 2))
  var game = game_before_a_final(winners)
  build_grudge(edit game.school, bea, against: ada, defeats: earlier_defeats)
  cup = play_cup(edit game)
  expect results(cup).size == games and cup.final.size == games + 1
  expect cup.final[games].refusals == [Refusal { asker: ada, refuser: bea }]
  expect cup.champion == ada and game.school.pouch(ada).of(:galaxy) == 1
  expect game.school.children[bea].defeats[ada] == 3
}
