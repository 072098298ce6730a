// A sponsored knockout in the big chalk ring. Its games are for keeps, like any others.
import random { Rng }
import ./keeps { only_transfers }
import ./kinds { Tally }
import ./marbles { Seat }
import ./recess { Recess, Refusal }
import ./school { School, all_seats }
import ./shop { Cup, Sponsorship }

const most_entrants = 8

// A tournament is at its most exciting once this many weeks have passed since the last.
pub const weeks_to_rest = 3

// The pouches are by seat, as they were once the prize had been given.
pub data Tournament {
  plan: Sponsorship,
  rounds: List<Recess>,
  champion: Seat,
  pouches: List<Tally>,
}

// The Open Cup draws the best shots who have a marble, and the Beginners' Cup the worst.
pub fn entrants(school: School, cup: Cup) -> List<Seat> {
  pouches = school.marbles.pouches()
  var seats = all_seats().filter(seat => pouches[seat].total() > 0)
  seats.sort_by(seat => school.children[seat].aim())
  if cup == :open { seats.reverse() }
  seats.truncate(most_entrants)
  seats
}

// There's no tournament without two entrants and the prize.
pub fn hold(
  edit school: School,
  plan: Sponsorship,
  weeks_rested: Int,
  edit rng: Rng,
) -> Tournament? {
  prize = try school.marbles.find(:shop, plan.prize)
  var field = entrants(school, plan.cup), rounds = List<Recess>()
  if field.size < 2 { return none }
  excite(edit school, plan, field, min(weeks_rested, weeks_to_rest))
  rng.shuffle(edit field)
  while field.size > 1 { rounds.push(play_round(edit school, edit field, edit rng)) }

  school.marbles.award(prize, field[0])
  Tournament { plan, rounds, champion: field[0], pouches: school.marbles.pouches() }
}

// Everyone comes to watch, even from the jump ropes, and a rare prize is what they come for. The
// Open Cup is the better show, but the Beginners' Cup means more to those who are in it.
fn excite(edit school: School, plan: Sponsorship, field: [Seat], weeks_rested: Int) {
  for seat in all_seats() {
    edit child = school.children[seat]
    spectacle = match plan.cup {
      :open => 6
      :beginners => if field.has(seat) { 40 } else { 1 }
    }

    child.cheer((spectacle + child.worth_of(plan.prize) / 5) * weeks_rested / weeks_to_rest)
    child.see(plan.prize, 1)
  }
}

// Leaves the field with those who go through to the next round.
fn play_round(edit school: School, edit field: List<Seat>, edit rng: Rng) -> Recess {
  claim only_transfers(old school, school, result.bouts, []) and result.swaps.is_empty()

  var round = Recess.begin(school), survivors = List<Seat>()
  for pair in field.chunks(2) {
    [a, b] = pair else {
      survivors.extend(pair)
      continue
    }

    if keeps.play(edit school, a, b, edit rng) is some(bout) {
      survivors.push(bout.winner)
      round.bouts.push(bout)
    } else {
      // Even a prize won't make a child play someone whom they refuse, so they drop out.
      (asker, refuser) = if school.children[a].refuses(b) { (b, a) } else { (a, b) }
      survivors.push(asker)
      round.refusals.push(Refusal { asker, refuser })
    }
  }

  field = survivors
  round
}
