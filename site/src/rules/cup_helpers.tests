// The scenes for tests of a cup.
import ./game { Game }
import ./helpers { bored_game, give, remake_child }
import ./marbles { Seat }
import ./shop { Cup, Sponsorship }

pub const ada: Seat = 0
pub const bea: Seat = 1

// Ada, Bea and the next few children have this much Clay each, and are the only entrants of a cup
// for a Galaxy. Nobody is keen enough to play at recess. The seed decides who wins each game.
pub fn game_before_a_cup(
  clay: [Size],
  seed: Int = 0,
  cup: Cup = :open,
  is_best_of_three: Bool = true,
) -> Game {
  var game = bored_game(seed: seed)
  remake_child(edit game.school, ada, name: "Ada")
  remake_child(edit game.school, bea, name: "Bea")
  for seat, count in clay { give(edit game.school, seat, :clay, count) }
  game.shop.premises = :parlor
  game.school.marbles.deliver(:galaxy, 1)
  game.shop.sponsor(game.school.marbles, Sponsorship { cup, prize: :galaxy, is_best_of_three })
  game
}

// When only Ada and Bea enter, each seed gives its cup's games to the winners that the row names,
// in turn, for as long as the final goes on. In the other cup, the winners are the other way
// around.
pub table Winners       | seed: Int | cup: Cup {
  ada_ada               | 0         | :open
  bea_ada_ada           | 14        | :open
  bea_ada_bea           | 2         | :open
  beginners_bea_ada_bea | 6         | :beginners
}

// Ada, with 30 Clay, and Bea go straight to the final.
pub fn game_before_a_final(
  winners: Winners,
  beas_clay: Size = 12,
  is_best_of_three: Bool = true,
) -> Game {
  game_before_a_cup(
    [30, beas_clay],
    seed: winners.seed,
    cup: winners.cup,
    is_best_of_three: is_best_of_three,
  )
}

// There are eight entrants, and Child 4 wins the final 2–1.
pub fn game_before_a_full_cup() -> Game { game_before_a_cup([30, 12, 12, 12, 12, 12, 12, 12]) }
