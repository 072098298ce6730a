// A cup's final, in which each game is a round of its own.
import random { Rng }
import ./bracket { are_grudges, can_all_stake, knockouts, play_pair }
import ./keeps { Bout, only_transfers, transfers_add_up }
import ./marbles { Seat }
import ./round { Refusal, Round, bouts_in }
import ./school { School }

// Returns the final's games, and the champion.
pub fn play_final(
  edit school: School,
  a: Seat,
  b: Seat,
  wins_needed: Int,
  edit rng: Rng,
) -> (List<Round>, Seat) {
  proved require a != b and can_all_stake([a, b], school) and 1 <= wins_needed <= 2

  spec runner_up = if result.1 == a { b } else { a }
  claim result.1 == a or result.1 == b
  claim only_transfers(old school, school, bouts_in(result.0), [])
  claim are_played_in_turn(result.0, old school, school)
  claim every round in result.0 { are_grudges(round.refusals, school) }
  claim settles(result.0, result.1, runner_up, wins_needed, school)
  claim wins_in(result.0, result.1) >= wins_in(result.0, runner_up)

  var rounds = List<Round>()
  loop {
    invariant only_transfers(old school, school, bouts_in(rounds), [])
    invariant are_played_in_turn(rounds, old school, school)
    invariant can_all_stake([a, b], school)
    invariant are_between(bouts_in(rounds), a, b)
    invariant every earlier in rounds { leaves_both_in(earlier) }
    invariant wins_in(rounds, a) < wins_needed and wins_in(rounds, b) < wins_needed
    invariant not school.children[a].refuses(b) or wins_in(rounds, a) <= wins_in(rounds, b)
    invariant not school.children[b].refuses(a) or wins_in(rounds, b) <= wins_in(rounds, a)

    spec between = school
    (round, winner) = play_final_game(edit school, a, b, edit rng)

    // This carries the first two invariants, and the count of wins, over the game.
    proof one_more_game(rounds, round, old school, between, school)

    // A finalist who refuses the other, or has nothing left to stake, can't play on.
    has_dropped_out = not round.refusals.is_empty() or round.bouts.any(bout => bout.is_last_marble)
    rounds.push(round)
    if has_dropped_out or games_won(rounds, winner) == wins_needed { return (rounds, winner) }
  }
}

fn play_final_game(edit school: School, a: Seat, b: Seat, edit rng: Rng) -> (Round, Seat) {
  proved require a != b and can_all_stake([a, b], school)

  spec loser = if result.1 == a { b } else { a }
  claim result.1 == a or result.1 == b
  claim moves_just_its_stake(result.0, old school, school)
  claim if result.0.bouts.first() is some(bout) {
    (bout.winner, bout.loser) == (result.1, loser)
      and bout.is_last_marble == (school.marbles.held_by(:child(loser)) == 0)
      and school.marbles.held_by(:child(result.1)) > 0
      and not school.children[result.1].refuses(loser)
  } else {
    result.0.refusals == [Refusal { asker: result.1, refuser: loser }]
      and school.children[loser].refuses(result.1)
      and identical(school, old school)
  }

  var round = Round.begin(school)
  winner = play_pair(edit school, a, b, edit round, edit rng)
  (round, winner)
}

pub fn games_won(rounds: [Round], seat: Seat) -> Int {
  claim result == wins_in(rounds, seat)

  rounds.sum(round => round.bouts.count(bout => bout.winner == seat))
}

// Spec functions, and a lemma

// Whether the two played each other until the champion had the wins, unless the runner-up ran out
// of marbles or refused to go on.
pub spec fn settles(
  rounds: [Round],
  champion: Seat,
  runner_up: Seat,
  wins_needed: Int,
  after: School,
) -> Bool {
  last = rounds.last() else return false
  earlier = rounds[..rounds.size - 1]
  are_between(bouts_in(rounds), champion, runner_up)
    and (every round in earlier { leaves_both_in(round) })
    and wins_in(earlier, champion) < wins_needed
    and wins_in(rounds, runner_up) < wins_needed
    and knockouts(last, runner_up) == 1
    and knockouts(last, champion) == 0
    and (wins_in(rounds, champion) == wins_needed
      or after.marbles.held_by(:child(runner_up)) == 0
      or last.refusals == [Refusal { asker: champion, refuser: runner_up }])
}

spec fn are_between(bouts: [Bout], a: Seat, b: Seat) -> Bool {
  every bout in bouts {
    (bout.winner, bout.loser) == (a, b) or (bout.winner, bout.loser) == (b, a)
  }
}

spec fn leaves_both_in(round: Round) -> Bool {
  round.refusals.is_empty() and every bout in round.bouts { not bout.is_last_marble }
}

pub spec fn wins_in(rounds: [Round], seat: Seat) -> Int {
  bouts_in(rounds).count(bout => bout.winner == seat)
}

// Whether these games, one after another, have each moved their own stake and nothing else.
pub spec fn are_played_in_turn(rounds: [Round], before: School, after: School) -> Bool {
  last = rounds.last() else return identical(before, after)
  any between: School {
    are_played_in_turn(rounds[..rounds.size - 1], before, between)
      and moves_just_its_stake(last, between, after)
  }
}

// The stake is a third of the smaller pouch as it then is, rounded up, and at most ten.
spec fn moves_just_its_stake(round: Round, before: School, after: School) -> Bool {
  round.bouts.size + round.refusals.size == 1
    and only_transfers(before, after, round.bouts, [])
    and every bout in round.bouts {
      smaller_pouch =
        min(before.marbles.held_by(:child(bout.winner)), before.marbles.held_by(:child(bout.loser)))
      bout.marbles_won == min(10, (smaller_pouch + 2) / 3)
    }
}

// A final that's accounted for so far still is after a game that moves just its stake.
proof fn one_more_game(
  rounds: [Round],
  round: Round,
  before: School,
  between: School,
  after: School,
) {
  require only_transfers(before, between, bouts_in(rounds), [])
  require are_played_in_turn(rounds, before, between), moves_just_its_stake(round, between, after)

  claim only_transfers(before, after, bouts_in(rounds + [round]), [])
  claim are_played_in_turn(rounds + [round], before, after)
  claim every seat: Seat {
    wins_in(rounds + [round], seat)
      == wins_in(rounds, seat) + round.bouts.count(bout => bout.winner == seat)
  }

  prove bouts_in(rounds + [round]) == bouts_in(rounds) + round.bouts
  proof transfers_add_up(before, between, after, bouts_in(rounds), round.bouts)
}
