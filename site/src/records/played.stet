// The games of a week, as the children's cards list them.
import ../rules/game { Week }
import ../rules/marbles { Seat }
import ../rules/school { School }

// One child's side of a game, on a day or in a cup. The gain is in marbles, and is negative for a
// loss. The opponent is kept by name, since they may leave in the summer.
pub data Played { seat: Seat, occasion: Text, opponent: Text, gain: Int }

// Both sides of each game, for the children who are still at the school.
pub fn games_played(before: School, week: Week, after: School) -> List<Played> {
  week.dated_bouts()
    .flat_map(dated => {
      (occasion, bout) = (dated.occasion, dated.bout)
      (winner, loser) = (before.children[bout.winner].name(), before.children[bout.loser].name())
      [
        Played { seat: bout.winner, occasion, opponent: loser, gain: bout.marbles_won },
        Played { seat: bout.loser, occasion, opponent: winner, gain: -bout.marbles_won },
      ]
    })
    .filter(played => has_stayed(before, after, played.seat))
}

// A newcomer takes a leaver's seat, but not their games.
fn has_stayed(before: School, after: School, seat: Seat) -> Bool {
  after.children[seat].nature == before.children[seat].nature
}
