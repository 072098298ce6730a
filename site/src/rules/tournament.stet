// A sponsored knockout in the big chalk ring. Its games are for keeps, like any others.
import random { Rng }
import ./bracket { are_grudges, knockouts_in, play_bracket }
import ./final { are_played_in_turn, play_final, settles, wins_in }
import ./keeps { only_transfers, transfers_add_up }
import ./kinds { Tally }
import ./marbles { Seat, passed }
import ./round { Round, bouts_in }
import ./school { School, all_seats, only_moods_changed }
import ./shop { Cup, Sponsorship }

const most_entrants = 8

// A tournament is at its most exciting once this many weeks have passed since the last.
pub const weeks_to_rest = 3

pub data Tournament {
  plan: Sponsorship,
  // The rounds before the final. With two entrants, there are none.
  bracket: List<Round>,
  // Each of its games is a round of its own, and so is a refusal to play one.
  final: List<Round>,
  champion: Seat,
  runner_up: Seat,
  // By seat, as they were once the prize had been given.
  pouches: List<Tally>,
}

pub fn Tournament.rounds(self) -> List<Round> { @bracket + @final }

// The Open Cup draws the best shots who have a marble, and the Beginners' Cup the worst.
pub fn entrants(school: School, cup: Cup) -> List<Seat> {
  claim every seat: Seat { result.count_of(seat) <= 1 }
  claim every seat in result { school.marbles.held_by(:child(seat)) > 0 }

  pouches = school.marbles.pouches()
  var seats = all_seats().filter(seat => pouches[seat].total() > 0)
  seats.sort_by(seat => school.children[seat].aim())
  if cup == :open { seats.reverse() }
  seats.truncate(most_entrants)
  seats
}

// There's no tournament without two entrants and the prize.
pub fn hold(
  edit school: School,
  plan: Sponsorship,
  weeks_rested: Int,
  edit rng: Rng,
) -> Tournament? {
  spec entered = entrants(old school, plan.cup)
  claim (result is none)
    == (entered.size < 2 or (old school).marbles.held_of(:shop, plan.prize) == 0)
  claim if result is none { identical(school, old school) }
  claim if result is some(cup) { cup.plan == plan and cup.explains(old school, school) }
  claim if result is some(cup) { cup.has_only_true_refusals(school) }
  claim if result is some(cup) { cup.has_the_last_two_in_its_final(entered) }
  claim if result is some(cup) { cup.is_settled_by_its_final(school) }
  claim if result is some(cup) { cup.moves_each_stake_of_its_final(old school, school) }

  // However a final ends, the prize never goes to the one who was behind.
  claim if result is some(cup) {
    wins_in(cup.final, cup.champion) >= wins_in(cup.final, cup.runner_up)
  }

  prize = try school.marbles.find(:shop, plan.prize)
  var field = entrants(school, plan.cup)
  if field.size < 2 { return none }
  excite(edit school, plan, field, min(weeks_rested, weeks_to_rest))
  rng.shuffle(edit field)
  bracket = play_bracket(edit school, edit field, edit rng)

  // The bracket's claims count who is left in the field, and this says that it's just these two.
  prove every seat: Seat {
    field.count_of(seat) == Int(seat == field[0]) + Int(seat == field[1])
  }

  spec before_final = school
  wins_needed = if plan.is_best_of_three { 2 } else { 1 }
  (final, champion) = play_final(edit school, field[0], field[1], wins_needed, edit rng)
  runner_up = if champion == field[0] { field[1] } else { field[0] }

  // These steps show `explains`: all of the games lead to this school, and only the prize follows.
  spec played = school
  proof transfers_add_up(old school, before_final, played, bouts_in(bracket), bouts_in(final))
  school.marbles.award(prize, champion)
  prove passed(played.marbles, school.marbles, 1, plan.prize, :shop, :child(champion))

  Tournament { plan, bracket, final, champion, runner_up, pouches: school.marbles.pouches() }
}

// Everyone comes to watch, even from the jump ropes, and a rare prize is what they come for. The
// Open Cup is the better show, but the Beginners' Cup means more to those who are in it.
fn excite(edit school: School, plan: Sponsorship, field: [Seat], weeks_rested: Int) {
  claim only_moods_changed(old school, school)

  for seat in all_seats() {
    edit child = school.children[seat]
    spectacle = match plan.cup {
      :open => 6
      :beginners => if field.has(seat) { 40 } else { 1 }
    }

    child.cheer((spectacle + child.worth_of(plan.prize) / 5) * weeks_rested / weeks_to_rest)
    child.see(plan.prize, 1)
  }
}

// Spec functions

// Whether the games on record were played, and then one marble of the prize's kind went from the
// shop to the champion.
pub spec fn Tournament.explains(self, before: School, after: School) -> Bool {
  any played: School {
    only_transfers(before, played, bouts_in(@bracket) + bouts_in(@final), [])
      and passed(played.marbles, after.marbles, 1, @plan.prize, :shop, :child(@champion))
      and identical(after.children, played.children)
  }
}

spec fn Tournament.has_only_true_refusals(self, after: School) -> Bool {
  (every round in @bracket { are_grudges(round.refusals, after) })
    and every round in @final { are_grudges(round.refusals, after) }
}

// Whether the finalists are the two entrants who weren't knocked out before the final.
spec fn Tournament.has_the_last_two_in_its_final(self, entered: [Seat]) -> Bool {
  not @final.is_empty() and @champion != @runner_up and every seat: Seat {
    knockouts_in(@bracket, seat) + Int(seat == @champion or seat == @runner_up)
      == Int(entered.has(seat))
  }
}

spec fn Tournament.is_settled_by_its_final(self, after: School) -> Bool {
  settles(@final, @champion, @runner_up, if @plan.is_best_of_three { 2 } else { 1 }, after)
}

// Whether, between the bracket and the prize, each game of the final moved just its stake.
spec fn Tournament.moves_each_stake_of_its_final(self, before: School, after: School) -> Bool {
  any start: School, end: School {
    only_transfers(before, start, bouts_in(@bracket), [])
      and are_played_in_turn(@final, start, end)
      and passed(end.marbles, after.marbles, 1, @plan.prize, :shop, :child(@champion))
  }
}
