// The rounds of a cup before its final, which knock out all but two of the entrants.
import random { Rng }
import ./keeps { only_transfers }
import ./marbles { Seat }
import ./round { Refusal, Round, bouts_in }
import ./school { School }

// Leaves the field with the two finalists.
pub fn play_bracket(edit school: School, edit field: List<Seat>, edit rng: Rng) -> List<Round> {
  proved require can_all_stake(field, school) and field.size >= 2
  proved require every seat: Seat { field.count_of(seat) <= 1 }

  claim can_all_stake(field, school) and field.size == 2
  claim only_transfers(old school, school, bouts_in(result), [])
  claim every round in result { are_grudges(round.refusals, school) }
  claim every seat: Seat {
    field.count_of(seat) + knockouts_in(result, seat) == (old field).count_of(seat)
  }

  var rounds = List<Round>()
  while field.size > 2 {
    invariant only_transfers(old school, school, bouts_in(rounds), [])
    invariant can_all_stake(field, school) and field.size >= 2
    invariant every round in rounds { are_grudges(round.refusals, school) }
    invariant every seat: Seat {
      field.count_of(seat) + knockouts_in(rounds, seat) == (old field).count_of(seat)
    }

    rounds.push(play_round(edit school, edit field, edit rng))
  }

  rounds
}

// Leaves the field with those who go through to the next round.
fn play_round(edit school: School, edit field: List<Seat>, edit rng: Rng) -> Round {
  proved require can_all_stake(field, school)
  proved require every seat: Seat { field.count_of(seat) <= 1 }

  claim can_all_stake(field, school) and field.size == (old field.size + 1) / 2
  claim only_transfers(old school, school, result.bouts, []) and result.swaps.is_empty()
  claim are_grudges(result.refusals, school)
  claim every seat: Seat {
    field.count_of(seat) + knockouts(result, seat) == (old field).count_of(seat)
  }

  var round = Round.begin(school), survivors = List<Seat>()
  pairs = field.size / 2
  for pair in 0..pairs {
    invariant only_transfers(old school, school, round.bouts, [])
    invariant are_grudges(round.refusals, school)
    invariant can_all_stake(survivors, school) and can_all_stake(field[2 * pair..], school)
    invariant every seat: Seat {
      survivors.count_of(seat) + knockouts(round, seat) == field[..2 * pair].count_of(seat)
    }

    (a, b) = (field[2 * pair], field[2 * pair + 1])

    // Nobody is in the field twice, so this pair's game leaves the others their stakes.
    prove every seat: Seat {
      field.count_of(seat)
        == field[..2 * pair].count_of(seat)
          + Int(seat == a)
          + Int(seat == b)
          + field[2 * pair + 2..].count_of(seat)
    }

    spec before = school
    survivor = play_pair(edit school, a, b, edit round, edit rng)

    // Only the one who is knocked out can be left with fewer marbles.
    prove every seat: Seat {
      (seat == a or seat == b) and seat != survivor
        or school.marbles.held_by(:child(seat)) >= before.marbles.held_by(:child(seat))
    }

    survivors.push(survivor)
  }

  // An odd one out goes through without playing.
  survivors.extend(field[2 * pairs..])
  field = survivors
  round
}

// Adds the pair's game or refusal to the round, and returns the one who comes out on top.
pub fn play_pair(edit school: School, a: Seat, b: Seat, edit round: Round, edit rng: Rng) -> Seat {
  if keeps.play(edit school, a, b, edit rng) is some(bout) {
    round.bouts.push(bout)
    return bout.winner
  }

  // Even a prize won't make a child play someone whom they refuse, so they drop out.
  (asker, refuser) = if school.children[a].refuses(b) { (b, a) } else { (a, b) }
  round.refusals.push(Refusal { asker, refuser })
  asker
}

// Spec functions

// A child is knocked out by losing, or by refusing to play.
pub spec fn knockouts(round: Round, seat: Seat) -> Int {
  round.bouts.count(bout => bout.loser == seat)
    + round.refusals.count(refusal => refusal.refuser == seat)
}

pub spec fn knockouts_in(rounds: [Round], seat: Seat) -> Int {
  rounds.sum(round => knockouts(round, seat))
}

// Whether each child who dropped out really does refuse the one whom they were drawn against.
pub spec fn are_grudges(refusals: [Refusal], school: School) -> Bool {
  every refusal in refusals { school.children[refusal.refuser].defeats[refusal.asker] == 3 }
}

pub spec fn can_all_stake(seats: [Seat], school: School) -> Bool {
  every seat: Seat {
    not seats.has(seat) or school.marbles.held_by(:child(seat)) > 0
  }
}
