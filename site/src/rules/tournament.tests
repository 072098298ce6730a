import ./cup_helpers { Winners, ada, bea, game_before_a_cup, game_before_a_final }
import ./game { Game }
import ./helpers { build_grudge, give, give_moonstones, plain_school, remake_child }

const open_cup = Sponsorship { cup: :open, prize: :galaxy }

// The first children have five marbles each, and a higher seat has the better aim.
fn school_with_players(count: Int) -> School {
  var school = plain_school()
  school.marbles.deliver(:galaxy, 1)
  for seat in all_seats() {
    remake_child(edit school, seat, talent: seat % 20 * 5, zeal: 0)
    if seat < count { give(edit school, seat, :clay, 5) }
  }

  school
}

test "each cup draws its own eight" {
  school = school_with_players(12)
  expect entrants(school, :open) == [11, 10, 9, 8, 7, 6, 5, 4]
  expect entrants(school, :beginners) == [0, 1, 2, 3, 4, 5, 6, 7]
}

test "a knockout of any size has one champion, who gets the prize" {
  (count, plan) = (each(2..=8), Sponsorship { cup: each(Cup.open, :beginners), prize: :galaxy })
  var school = school_with_players(count), rng = random.new(1)
  cup = hold(edit school, plan, 3, edit rng) else panic("there were enough entrants")
  expect cup.rounds.sum(round => round.bouts.size) == count - 1
  expect school.pouch(cup.champion).of(:galaxy) == 1 and school.children[cup.champion].losses == 0
}

test "one entrant isn't a tournament" {
  var school = school_with_players(1), rng = random.new(1)
  expect hold(edit school, open_cup, 3, edit rng) is none
  expect school == school_with_players(1)
}

test "a child drops out rather than play someone whom they refuse" {
  var school = school_with_players(2), rng = random.new(each(0..6))
  build_grudge(edit school, 1, against: 0)
  cup = hold(edit school, open_cup, 3, edit rng) else panic("there were enough entrants")
  expect cup.champion == 0 and cup.rounds[0].refusals == [Refusal { asker: 0, refuser: 1 }]
  expect school.pouch(1).total() == 5
}

test "the crowd is stirred less by a common prize, or soon after another tournament" {
  (sightings, weeks_rested, zeal) = each((0, 9, 18), (60, 3, 8), (0, 1, 6))
  var school = school_with_players(4), rng = random.new(1)
  school.children[40].see(:galaxy, sightings)
  _ = hold(edit school, open_cup, weeks_rested, edit rng)
  expect school.children[40].zeal == zeal
}

test "everyone sees the prize, and the Beginners' Cup thrills only those who are in it" {
  var school = school_with_players(4)
  excite(edit school, Sponsorship { cup: :beginners, prize: :galaxy }, [0, 1, 2, 3], 3)
  expect school.children.all(child => child.seen.of(:galaxy) == 1)

  // A prize that's worth 60¢ adds 12.
  expect school.children[2].zeal == 40 + 12 and school.children[4].zeal == 1 + 12
}

fn play_cup(edit game: Game) -> Tournament {
  game.play_week().tournament else panic("there were enough entrants")
}

// Who won each game of the final, and how many marbles.
fn results(cup: Tournament) -> List<(Int, Int)> {
  cup.final().flat_map(round => round.bouts).map(bout => (Int(bout.winner), Int(bout.marbles_won)))
}

fn clay_and_galaxies(game: Game) -> List<(Int, Int)> {
  pouches = game.school.marbles.pouches()[..2]
  pouches.map(pouch => (Int(pouch.of(:clay)), Int(pouch.of(:galaxy))))
}

test "a finalist who wins the first two games plays no third" {
  var game = game_before_a_final(:ada_ada)
  expect results(play_cup(edit game)) == [(ada, 4), (ada, 3)]
  expect clay_and_galaxies(game) == [(37, 1), (5, 0)]
}

test "each of three games has its own stake, and counts as a win and a loss" {
  var game = game_before_a_final(:beginners_bea_ada_bea)
  expect results(play_cup(edit game)) == [(bea, 4), (ada, 6), (bea, 4)]
  expect clay_and_galaxies(game) == [(28, 0), (14, 1)]
  expect game.school.children[..2].map(child => (child.wins, child.losses)) == [(1, 2), (2, 1)]
}

test "a finalist who loses their last marble has lost the final" {
  var at_once = game_before_a_final(:ada_ada, beas_clay: 1)
  var at_last = game_before_a_final(:bea_ada_ada, beas_clay: 1)
  expect results(play_cup(edit at_once)) == [(ada, 1)]
  expect results(play_cup(edit at_last)) == [(bea, 1), (ada, 1), (ada, 1)]
  for game in [at_once, at_last] {
    expect clay_and_galaxies(game) == [(31, 1), (0, 0)] and game.school.pastimes()[bea] == :rope
  }
}

test "each game of a final takes the loser's lowest number" {
  // With this seed, Ada wins both games.
  var game = game_before_a_cup([30, 0]), rng = random.new(10)
  give_moonstones(edit game.school, bea, [9, 3, 7])
  var after_one = copy game.school, same_rng = copy rng
  _ = play_final(edit after_one, ada, bea, 1, edit same_rng)
  expect after_one.marbles.numbers(:child(ada), :moonstone) == [3]
  (final, champion) = play_final(edit game.school, ada, bea, 2, edit rng)
  expect champion == ada and final.size == 2
  expect game.school.marbles.numbers(:child(ada), :moonstone) == [3, 7]
  expect game.school.marbles.numbers(:child(bea), :moonstone) == [9]
}

test "a finalist drops out at their third defeat by the other, even when the score is level" {
  (winners, earlier_defeats, games) =
    each((Winners.ada_ada, 3, 0), (Winners.ada_ada, 2, 1), (Winners.bea_ada_bea, 2, 2))
  var game = game_before_a_final(winners)
  build_grudge(edit game.school, bea, against: ada, defeats: earlier_defeats)
  cup = play_cup(edit game)
  expect results(cup).size == games and cup.final().size == games + 1
  expect cup.final()[games].refusals == [Refusal { asker: ada, refuser: bea }]
  expect cup.champion == ada and game.school.pouch(ada).of(:galaxy) == 1
  expect game.school.children[bea].defeats[ada] == 3
}

test "a longer final changes neither the earlier rounds, the byes nor the crowd" {
  (count, cup, seed) = (each(2..=8), each(Cup.open, :beginners), each(0..3))
  var short_school = school_with_players(count), short_rng = random.new(seed)
  var long_school = copy short_school, long_rng = copy short_rng
  plan = Sponsorship { cup, prize: :galaxy }
  short = hold(edit short_school, plan, 3, edit short_rng) else panic("there are entrants")
  long = hold(edit long_school, Sponsorship { ..plan, is_best_of_three: true }, 3, edit long_rng)
    else panic("there are entrants")
  expect short.final().size == 1 and long.final().size > 1
  expect long.rounds[..long.rounds_before_final + 1] == short.rounds
  for seat in all_seats().filter(seat => seat != long.champion and seat != long.runner_up) {
    expect long_school.children[seat] == short_school.children[seat]
  }
}
