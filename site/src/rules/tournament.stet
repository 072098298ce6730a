// A sponsored knockout in the big chalk ring. Its games are for keeps, like any others.
import random { Rng }
import ./bracket { are_grudges, can_all_stake, knockouts_in, play_round }
import ./final { are_played_in_turn, play_final, settles, wins_in }
import ./keeps { only_transfers, transfers_add_up }
import ./kinds { Tally }
import ./marbles { Seat, passed }
import ./round { Round, bouts_in }
import ./school { School, all_seats, only_moods_changed }
import ./shop { Cup, Sponsorship }

const most_entrants = 8

// A tournament is at its most exciting once this many weeks have passed since the last.
pub const weeks_to_rest = 3

// Each game of the final is a round of its own. The pouches are by seat, as they were once the
// prize had been given.
pub data Tournament {
  plan: Sponsorship,
  rounds: List<Round>,
  rounds_before_final: Size,
  champion: Seat,
  runner_up: Seat,
  pouches: List<Tally>,
}

pub fn Tournament.final(self) -> [Round] { @rounds[@rounds_before_final..] }

// The Open Cup draws the best shots who have a marble, and the Beginners' Cup the worst.
pub fn entrants(school: School, cup: Cup) -> List<Seat> {
  claim every seat: Seat { result.count_of(seat) <= 1 }
  claim every seat in result { school.marbles.held_by(:child(seat)) > 0 }

  pouches = school.marbles.pouches()
  var seats = all_seats().filter(seat => pouches[seat].total() > 0)
  seats.sort_by(seat => school.children[seat].aim())
  if cup == :open { seats.reverse() }
  seats.truncate(most_entrants)
  seats
}

// There's no tournament without two entrants and the prize.
pub fn hold(
  edit school: School,
  plan: Sponsorship,
  weeks_rested: Int,
  edit rng: Rng,
) -> Tournament? {
  spec entered = entrants(old school, plan.cup)
  claim (result is none)
    == (entered.size < 2 or (old school).marbles.held_of(:shop, plan.prize) == 0)
  claim if result is none { identical(school, old school) }
  claim if result is some(cup) { cup.plan == plan and cup.explains(old school, school) }

  claim if result is some(cup) {
    every round in cup.rounds { are_grudges(round.refusals, school) }
  }

  // The finalists are the two entrants who weren't knocked out before the final.
  claim if result is some(cup) {
    cup.rounds_before_final < cup.rounds.size
      and cup.champion != cup.runner_up
      and every seat: Seat {
        knockouts_in(cup.rounds[..cup.rounds_before_final], seat)
            + Int(seat == cup.champion or seat == cup.runner_up)
          == Int(entered.has(seat))
      }
  }

  claim if result is some(cup) {
    wins = if plan.is_best_of_three { 2 } else { 1 }
    settles(cup.rounds[cup.rounds_before_final..], cup.champion, cup.runner_up, wins, school)
  }

  // Between the earlier rounds and the prize, each game of the final moves just its stake.
  claim if result is some(cup) {
    any start: School, end: School {
      only_transfers(old school, start, bouts_in(cup.rounds[..cup.rounds_before_final]), [])
        and are_played_in_turn(cup.rounds[cup.rounds_before_final..], start, end)
        and passed(end.marbles, school.marbles, 1, plan.prize, :shop, :child(cup.champion))
    }
  }

  // However a final ends, the prize never goes to the one who was behind.
  claim if result is some(cup) {
    rounds = cup.rounds[cup.rounds_before_final..]
    wins_in(rounds, cup.champion) >= wins_in(rounds, cup.runner_up)
  }

  prize = try school.marbles.find(:shop, plan.prize)
  var field = entrants(school, plan.cup), rounds = List<Round>()
  if field.size < 2 { return none }
  excite(edit school, plan, field, min(weeks_rested, weeks_to_rest))
  rng.shuffle(edit field)
  while field.size > 2 {
    invariant only_transfers(old school, school, bouts_in(rounds), [])
    invariant can_all_stake(field, school) and field.size >= 2
    invariant every round in rounds { are_grudges(round.refusals, school) }
    invariant every seat: Seat {
      field.count_of(seat) + knockouts_in(rounds, seat) == entered.count_of(seat)
    }

    rounds.push(play_round(edit school, edit field, edit rng))
  }

  rounds_before_final = rounds.size
  wins_needed = if plan.is_best_of_three { 2 } else { 1 }
  spec earlier = rounds
  spec before_final = school
  (final, champion) = play_final(edit school, field[0], field[1], wins_needed, edit rng)
  proof transfers_add_up(old school, before_final, school, bouts_in(rounds), bouts_in(final))
  rounds.extend(final)
  prove bouts_in(rounds) == bouts_in(earlier) + bouts_in(final)
  prove only_transfers(old school, school, bouts_in(rounds), [])
  prove identical(rounds[..rounds_before_final], earlier)
    and identical(rounds[rounds_before_final..], final)
  runner_up = if champion == field[0] { field[1] } else { field[0] }

  spec played = school
  school.marbles.award(prize, champion)
  prove passed(played.marbles, school.marbles, 1, plan.prize, :shop, :child(champion))
  pouches = school.marbles.pouches()
  Tournament { plan, rounds, rounds_before_final, champion, runner_up, pouches }
}

// Everyone comes to watch, even from the jump ropes, and a rare prize is what they come for. The
// Open Cup is the better show, but the Beginners' Cup means more to those who are in it.
fn excite(edit school: School, plan: Sponsorship, field: [Seat], weeks_rested: Int) {
  claim only_moods_changed(old school, school)

  for seat in all_seats() {
    edit child = school.children[seat]
    spectacle = match plan.cup {
      :open => 6
      :beginners => if field.has(seat) { 40 } else { 1 }
    }

    child.cheer((spectacle + child.worth_of(plan.prize) / 5) * weeks_rested / weeks_to_rest)
    child.see(plan.prize, 1)
  }
}

// What the claims are worded in

// Whether the games on record were played, and then one marble of the prize's kind went from the
// shop to the champion.
pub spec fn Tournament.explains(self, before: School, after: School) -> Bool {
  any played: School {
    only_transfers(before, played, bouts_in(@rounds), [])
      and passed(played.marbles, after.marbles, 1, @plan.prize, :shop, :child(@champion))
      and identical(after.children, played.children)
  }
}
