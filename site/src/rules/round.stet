// The record of one round of play, in which no child has more than one game or swap. A recess is a
// round, and so is each round of a cup, and each game of its final.
import ./child { Pastime }
import ./keeps { Bout, Swap }
import ./kinds { Tally }
import ./marbles { Seat }
import ./school { School }

pub data Refusal { asker: Seat, refuser: Seat }

// The pouches and pastimes are by seat, as they were when the round began. A cup has no swaps.
pub data Round {
  pouches: List<Tally>,
  pastimes: List<Pastime>,
  bouts: List<Bout> = [],
  swaps: List<Swap> = [],
  refusals: List<Refusal> = [],
}

pub fn Round.begin(school: School) -> Round {
  Round { pouches: school.marbles.pouches(), pastimes: school.pastimes() }
}

pub spec fn bouts_in(rounds: [Round]) -> [Bout] { rounds.flat_map(round => round.bouts) }

pub spec fn swaps_in(rounds: [Round]) -> [Swap] { rounds.flat_map(round => round.swaps) }
