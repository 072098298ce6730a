// A sponsored knockout in the big chalk ring. Its games are for keeps, like any others.
import random { Rng }
import ./keeps { Bout, only_transfers }
import ./kinds { Tally }
import ./marbles { Seat, passed }
import ./round { Refusal, Round, bouts_in }
import ./school { School, all_seats, only_moods_changed }
import ./shop { Cup, Sponsorship }

const most_entrants = 8

// A tournament is at its most exciting once this many weeks have passed since the last.
pub const weeks_to_rest = 3

// Each game of the final is a round of its own. The pouches are by seat, as they were once the
// prize had been given.
pub data Tournament {
  plan: Sponsorship,
  rounds: List<Round>,
  rounds_before_final: Size,
  champion: Seat,
  runner_up: Seat,
  pouches: List<Tally>,
}

pub fn Tournament.final(self) -> [Round] { @rounds[@rounds_before_final..] }

pub fn games_won(rounds: [Round], seat: Seat) -> Int {
  claim result == wins_in(rounds, seat)

  rounds.sum(round => round.bouts.count(bout => bout.winner == seat))
}

// Whether the games on record were played, and then one marble of the prize's kind went from the
// shop to the champion.
pub spec fn Tournament.explains(self, before: School, after: School) -> Bool {
  any played: School {
    only_transfers(before, played, bouts_in(@rounds), [])
      and passed(played.marbles, after.marbles, 1, @plan.prize, :shop, :child(@champion))
      and identical(after.children, played.children)
  }
}

// A child is knocked out by losing, or by refusing to play.
spec fn knockouts(round: Round, seat: Seat) -> Int {
  round.bouts.count(bout => bout.loser == seat)
    + round.refusals.count(refusal => refusal.refuser == seat)
}

// Whether each child who dropped out really does refuse the one whom they were drawn against.
spec fn are_grudges(refusals: [Refusal], school: School) -> Bool {
  every refusal in refusals { school.children[refusal.refuser].defeats[refusal.asker] == 3 }
}

spec fn can_all_stake(seats: [Seat], school: School) -> Bool {
  every seat: Seat {
    not seats.has(seat) or school.marbles.held_by(:child(seat)) > 0
  }
}

spec fn knockouts_in(rounds: [Round], seat: Seat) -> Int {
  rounds.sum(round => knockouts(round, seat))
}

// Whether these games, one after another, have each moved their own stake and nothing else.
spec fn are_played_in_turn(rounds: [Round], before: School, after: School) -> Bool {
  last = rounds.last() else return identical(before, after)
  any between: School {
    are_played_in_turn(rounds[..rounds.size - 1], before, between)
      and moves_just_its_stake(last, between, after)
  }
}

// The stake is a third of the smaller pouch as it then is, rounded up, and at most ten.
spec fn moves_just_its_stake(round: Round, before: School, after: School) -> Bool {
  round.bouts.size + round.refusals.size == 1
    and only_transfers(before, after, round.bouts, [])
    and every bout in round.bouts {
      smaller_pouch =
        min(before.marbles.held_by(:child(bout.winner)), before.marbles.held_by(:child(bout.loser)))
      bout.marbles_won == min(10, (smaller_pouch + 2) / 3)
    }
}

spec fn wins_in(rounds: [Round], seat: Seat) -> Int {
  bouts_in(rounds).count(bout => bout.winner == seat)
}

spec fn are_between(bouts: [Bout], a: Seat, b: Seat) -> Bool {
  every bout in bouts {
    (bout.winner, bout.loser) == (a, b) or (bout.winner, bout.loser) == (b, a)
  }
}

spec fn leaves_both_in(round: Round) -> Bool {
  round.refusals.is_empty() and every bout in round.bouts { not bout.is_last_marble }
}

// Whether the two played each other until the champion had the wins, unless the runner-up ran out
// of marbles or refused to go on.
spec fn settles(
  rounds: [Round],
  champion: Seat,
  runner_up: Seat,
  wins_needed: Int,
  after: School,
) -> Bool {
  last = rounds.last() else return false
  earlier = rounds[..rounds.size - 1]
  are_between(bouts_in(rounds), champion, runner_up)
    and (every round in earlier { leaves_both_in(round) })
    and wins_in(earlier, champion) < wins_needed
    and wins_in(rounds, runner_up) < wins_needed
    and knockouts(last, runner_up) == 1
    and knockouts(last, champion) == 0
    and (wins_in(rounds, champion) == wins_needed
      or after.marbles.held_by(:child(runner_up)) == 0
      or last.refusals == [Refusal { asker: champion, refuser: runner_up }])
}

// The Open Cup draws the best shots who have a marble, and the Beginners' Cup the worst.
pub fn entrants(school: School, cup: Cup) -> List<Seat> {
  claim every seat: Seat { result.count_of(seat) <= 1 }
  claim every seat in result { school.marbles.held_by(:child(seat)) > 0 }

  pouches = school.marbles.pouches()
  var seats = all_seats().filter(seat => pouches[seat].total() > 0)
  seats.sort_by(seat => school.children[seat].aim())
  if cup == :open { seats.reverse() }
  seats.truncate(most_entrants)
  seats
}

// There's no tournament without two entrants and the prize.
pub fn hold(
  edit school: School,
  plan: Sponsorship,
  weeks_rested: Int,
  edit rng: Rng,
) -> Tournament? {
  spec entered = entrants(old school, plan.cup)
  claim (result is none)
    == (entered.size < 2 or (old school).marbles.held_of(:shop, plan.prize) == 0)
  claim if result is none { identical(school, old school) }
  claim if result is some(cup) { cup.plan == plan and cup.explains(old school, school) }

  claim if result is some(cup) {
    every round in cup.rounds { are_grudges(round.refusals, school) }
  }

  // The finalists are the two entrants who weren't knocked out before the final.
  claim if result is some(cup) {
    cup.rounds_before_final < cup.rounds.size
      and cup.champion != cup.runner_up
      and every seat: Seat {
        knockouts_in(cup.rounds[..cup.rounds_before_final], seat)
            + Int(seat == cup.champion or seat == cup.runner_up)
          == Int(entered.has(seat))
      }
  }

  claim if result is some(cup) {
    wins = if plan.is_best_of_three { 2 } else { 1 }
    settles(cup.rounds[cup.rounds_before_final..], cup.champion, cup.runner_up, wins, school)
  }

  // Between the earlier rounds and the prize, each game of the final moves just its stake.
  claim if result is some(cup) {
    any start: School, end: School {
      only_transfers(old school, start, bouts_in(cup.rounds[..cup.rounds_before_final]), [])
        and are_played_in_turn(cup.rounds[cup.rounds_before_final..], start, end)
        and passed(end.marbles, school.marbles, 1, plan.prize, :shop, :child(cup.champion))
    }
  }

  // However a final ends, the prize never goes to the one who was behind.
  claim if result is some(cup) {
    rounds = cup.rounds[cup.rounds_before_final..]
    wins_in(rounds, cup.champion) >= wins_in(rounds, cup.runner_up)
  }

  prize = try school.marbles.find(:shop, plan.prize)
  var field = entrants(school, plan.cup), rounds = List<Round>()
  if field.size < 2 { return none }
  excite(edit school, plan, field, min(weeks_rested, weeks_to_rest))
  rng.shuffle(edit field)
  while field.size > 2 {
    invariant only_transfers(old school, school, bouts_in(rounds), [])
    invariant can_all_stake(field, school) and field.size >= 2
    invariant every round in rounds { are_grudges(round.refusals, school) }
    invariant every seat: Seat {
      field.count_of(seat) + knockouts_in(rounds, seat) == entered.count_of(seat)
    }

    rounds.push(play_round(edit school, edit field, edit rng))
  }

  rounds_before_final = rounds.size
  wins_needed = if plan.is_best_of_three { 2 } else { 1 }
  spec earlier = rounds
  spec before_final = school
  (final, champion) = play_final(edit school, field[0], field[1], wins_needed, edit rng)
  proof transfers_add_up(old school, before_final, school, bouts_in(rounds), bouts_in(final))
  rounds.extend(final)
  prove bouts_in(rounds) == bouts_in(earlier) + bouts_in(final)
  prove only_transfers(old school, school, bouts_in(rounds), [])
  prove identical(rounds[..rounds_before_final], earlier)
    and identical(rounds[rounds_before_final..], final)
  runner_up = if champion == field[0] { field[1] } else { field[0] }

  spec played = school
  school.marbles.award(prize, champion)
  prove passed(played.marbles, school.marbles, 1, plan.prize, :shop, :child(champion))
  pouches = school.marbles.pouches()
  Tournament { plan, rounds, rounds_before_final, champion, runner_up, pouches }
}

// Returns the final's games, and the champion.
fn play_final(
  edit school: School,
  a: Seat,
  b: Seat,
  wins_needed: Int,
  edit rng: Rng,
) -> (List<Round>, Seat) {
  proved require a != b and can_all_stake([a, b], school) and 1 <= wins_needed <= 2

  spec runner_up = if result.1 == a { b } else { a }
  claim result.1 == a or result.1 == b
  claim only_transfers(old school, school, bouts_in(result.0), [])
  claim are_played_in_turn(result.0, old school, school)
  claim every round in result.0 { are_grudges(round.refusals, school) }
  claim settles(result.0, result.1, runner_up, wins_needed, school)
  claim wins_in(result.0, result.1) >= wins_in(result.0, runner_up)

  var rounds = List<Round>()
  loop {
    invariant only_transfers(old school, school, bouts_in(rounds), [])
    invariant are_played_in_turn(rounds, old school, school)
    invariant can_all_stake([a, b], school)
    invariant are_between(bouts_in(rounds), a, b)
    invariant every earlier in rounds { leaves_both_in(earlier) }
    invariant wins_in(rounds, a) < wins_needed and wins_in(rounds, b) < wins_needed
    invariant not school.children[a].refuses(b) or wins_in(rounds, a) <= wins_in(rounds, b)
    invariant not school.children[b].refuses(a) or wins_in(rounds, b) <= wins_in(rounds, a)

    spec between = school
    (round, winner) = play_final_game(edit school, a, b, edit rng)
    proof one_more_game(rounds, round, old school, between, school)

    // A finalist who refuses the other, or has nothing left to stake, can't play on.
    has_dropped_out = not round.refusals.is_empty() or round.bouts.any(bout => bout.is_last_marble)
    rounds.push(round)
    if has_dropped_out or games_won(rounds, winner) == wins_needed { return (rounds, winner) }
  }
}

fn play_final_game(edit school: School, a: Seat, b: Seat, edit rng: Rng) -> (Round, Seat) {
  proved require a != b and can_all_stake([a, b], school)

  spec loser = if result.1 == a { b } else { a }
  claim result.1 == a or result.1 == b
  claim moves_just_its_stake(result.0, old school, school)
  claim if result.0.bouts.first() is some(bout) {
    (bout.winner, bout.loser) == (result.1, loser)
      and bout.is_last_marble == (school.marbles.held_by(:child(loser)) == 0)
      and school.marbles.held_by(:child(result.1)) > 0
      and not school.children[result.1].refuses(loser)
  } else {
    result.0.refusals == [Refusal { asker: result.1, refuser: loser }]
      and school.children[loser].refuses(result.1)
      and identical(school, old school)
  }

  var round = Round.begin(school)
  winner = play_pair(edit school, a, b, edit round, edit rng)
  (round, winner)
}

proof fn one_more_game(
  rounds: [Round],
  round: Round,
  before: School,
  between: School,
  after: School,
) {
  require only_transfers(before, between, bouts_in(rounds), [])
  require are_played_in_turn(rounds, before, between), moves_just_its_stake(round, between, after)

  claim only_transfers(before, after, bouts_in(rounds + [round]), [])
  claim are_played_in_turn(rounds + [round], before, after)
  claim every seat: Seat {
    wins_in(rounds + [round], seat)
      == wins_in(rounds, seat) + round.bouts.count(bout => bout.winner == seat)
  }

  prove bouts_in(rounds + [round]) == bouts_in(rounds) + round.bouts
  proof transfers_add_up(before, between, after, bouts_in(rounds), round.bouts)
}

proof fn transfers_add_up(
  before: School,
  between: School,
  after: School,
  first: [Bout],
  second: [Bout],
) {
  require only_transfers(before, between, first, []), only_transfers(between, after, second, [])

  claim only_transfers(before, after, first + second, [])
}

// Everyone comes to watch, even from the jump ropes, and a rare prize is what they come for. The
// Open Cup is the better show, but the Beginners' Cup means more to those who are in it.
fn excite(edit school: School, plan: Sponsorship, field: [Seat], weeks_rested: Int) {
  claim only_moods_changed(old school, school)

  for seat in all_seats() {
    edit child = school.children[seat]
    spectacle = match plan.cup {
      :open => 6
      :beginners => if field.has(seat) { 40 } else { 1 }
    }

    child.cheer((spectacle + child.worth_of(plan.prize) / 5) * weeks_rested / weeks_to_rest)
    child.see(plan.prize, 1)
  }
}

// Leaves the field with those who go through to the next round.
fn play_round(edit school: School, edit field: List<Seat>, edit rng: Rng) -> Round {
  proved require can_all_stake(field, school)
  proved require every seat: Seat { field.count_of(seat) <= 1 }

  claim can_all_stake(field, school) and field.size == (old field.size + 1) / 2
  claim only_transfers(old school, school, result.bouts, []) and result.swaps.is_empty()
  claim are_grudges(result.refusals, school)
  claim every seat: Seat {
    field.count_of(seat) + knockouts(result, seat) == (old field).count_of(seat)
  }

  var round = Round.begin(school), survivors = List<Seat>()
  pairs = field.size / 2
  for pair in 0..pairs {
    invariant only_transfers(old school, school, round.bouts, [])
    invariant are_grudges(round.refusals, school)
    invariant can_all_stake(survivors, school) and can_all_stake(field[2 * pair..], school)
    invariant every seat: Seat {
      survivors.count_of(seat) + knockouts(round, seat) == field[..2 * pair].count_of(seat)
    }

    (a, b) = (field[2 * pair], field[2 * pair + 1])
    prove every seat: Seat {
      field.count_of(seat)
        == field[..2 * pair].count_of(seat)
          + Int(seat == a)
          + Int(seat == b)
          + field[2 * pair + 2..].count_of(seat)
    }

    survivors.push(play_pair(edit school, a, b, edit round, edit rng))
  }

  // An odd one out goes through without playing.
  survivors.extend(field[2 * pairs..])
  field = survivors
  round
}

// Adds the pair's game or refusal to the round, and returns the one who comes out on top.
fn play_pair(edit school: School, a: Seat, b: Seat, edit round: Round, edit rng: Rng) -> Seat {
  if keeps.play(edit school, a, b, edit rng) is some(bout) {
    round.bouts.push(bout)
    return bout.winner
  }

  // Even a prize won't make a child play someone whom they refuse, so they drop out.
  (asker, refuser) = if school.children[a].refuses(b) { (b, a) } else { (a, b) }
  round.refusals.push(Refusal { asker, refuser })
  asker
}
