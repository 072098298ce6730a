// The two ways that a marble passes between children: a game for keeps, and a swap.
import random { Rng }
import ./child { Child }
import ./kinds { Kind, Tally }
import ./marbles { Marble, Register, Seat, only_passed, only_passed_among_children }
import ./school { School }

// In this share of games, the children dare each other to stake their best marbles.
const dare_chance = 0.2

const highest_stake = 10

// The prize is the one of the loser's marbles that the winner likes best.
pub data Bout { winner: Seat, loser: Seat, marbles_won: Size, prize: Kind, is_last_marble: Bool }

pub data Swap { first: Seat, second: Seat, first_gives: Kind, second_gives: Kind }

// Whether no marble has been made, lost or taken from the shop, and no purse has changed.
pub spec fn only_transfers(before: School, after: School) -> Bool {
  only_passed_among_children(before.marbles, after.marbles)
    and every seat: Seat { after.children[seat].purse == before.children[seat].purse }
}

// Every game, in a tournament or not, is played here. There's none if either child refuses, or has
// nothing to stake.
pub fn play(edit school: School, a: Seat, b: Seat, edit rng: Rng) -> Bout? {
  claim only_transfers(old school, school)
  claim if old school.children[a].refuses(b) or old school.children[b].refuses(a) { result is none }
  claim if result is none { identical(school, old school) }

  // The loser remembers every defeat, so the same winner can't go on beating them.
  claim if result is some(bout) {
    school.children[bout.loser].defeats[bout.winner]
      == (old school).children[bout.loser].defeats[bout.winner] + 1
  }

  // Marbles go from the loser to the winner, and the rest stay where they are.
  claim if result is some(bout) {
    ((bout.winner, bout.loser) == (a, b) or (bout.winner, bout.loser) == (b, a))
      and only_passed(old school.marbles, school.marbles, :child(bout.loser), :child(bout.winner))
  }

  if not school.will_play(a, b) { return none }
  (pouch_a, pouch_b) = (school.pouch(a), school.pouch(b))
  marbles_won = stake_size(min(pouch_a.total(), pouch_b.total()))
  is_dare = rng.chance(dare_chance)
  does_a_win = rng.chance(chance_to_beat(school.children[a], school.children[b]))
  (winner, loser) = if does_a_win { (a, b) } else { (b, a) }
  (winners_pouch, losers_pouch) = if does_a_win { (pouch_a, pouch_b) } else { (pouch_b, pouch_a) }
  winnings = stake(school.children[loser], losers_pouch, marbles_won, is_dare)
  prize = try winnings.max_by(kind => school.children[winner].worth_of(kind))

  is_last_marble = marbles_won == losers_pouch.total()
  pay_up(edit school.marbles, winnings, loser, winner)
  school.children[winner].enjoy_win(prize, losers_pouch)
  school.children[loser].suffer_defeat(winner, winners_pouch, is_last_marble)
  Bout { winner, loser, marbles_won, prize, is_last_marble }
}

fn pay_up(edit marbles: Register, winnings: [Kind], loser: Seat, winner: Seat) {
  claim only_passed(old marbles, marbles, :child(loser), :child(winner))

  for kind in winnings {
    marbles.award(marbles.find(:child(loser), kind) else panic("a stake is in the pouch"), winner)
  }
}

// Both put in the same number, which is a third of the smaller pouch. So a game can cost a poor
// child dearly, and never a rich one.
fn stake_size(smaller_pouch: Int) -> Size { smaller_pouch.ceil_div(3).clamp(0, highest_stake) }

fn chance_to_beat(child: Child, rival: Child) -> F64 {
  (own, other) = (F64(child.aim()).powi(2), F64(rival.aim()).powi(2))
  own / (own + other)
}

// A child stakes what they would miss the least, unless it's a dare.
fn stake(child: Child, pouch: Tally, size: Size, is_dare: Bool) -> List<Kind> {
  var marbles = pouch.kinds().flat_map(kind => List.filled(pouch.of(kind), kind))
  marbles.sort_by(kind => child.worth_of(kind))
  if is_dare { marbles.reverse() }
  marbles.truncate(size)
  marbles
}

// Two children swap one marble for another, if they can find a pair that suits them both.
pub fn swap(edit school: School, first: Seat, second: Seat) -> Swap? {
  spec one = old school.children[first]
  spec other = old school.children[second]
  claim only_transfers(old school, school)
  claim if result is none { identical(school, old school) }

  // Each of them thinks that they've got the better of it.
  claim if result is some(deal) {
    one.worth_of(deal.second_gives) > one.worth_of(deal.first_gives)
      and other.worth_of(deal.first_gives) > other.worth_of(deal.second_gives)
  }

  claim if result is some(deal) {
    has_passed(old school.marbles.all, school.marbles.all, deal.first_gives, first, second)
      and has_passed(old school.marbles.all, school.marbles.all, deal.second_gives, second, first)
  }

  deal = try find_deal(school, first, second)
  given = try school.marbles.find(:child(first), deal.first_gives)
  taken = try school.marbles.find(:child(second), deal.second_gives)
  school.marbles.hand_over(given, :child(second))
  school.marbles.hand_over(taken, :child(first))
  school.children[first].enjoy_getting(deal.second_gives)
  school.children[second].enjoy_getting(deal.first_gives)
  deal
}

spec fn has_passed(before: [Marble], after: [Marble], kind: Kind, from: Seat, to: Seat) -> Bool {
  any at in 0..before.size {
    before[at].kind == kind and before[at].owner == :child(from) and after[at].owner == :child(to)
  }
}

fn find_deal(school: School, first: Seat, second: Seat) -> Swap? {
  (one, other) = (school.children[first], school.children[second])
  on_offer = school.pouch(second).kinds()
  for first_gives in school.pouch(first).kinds() {
    for second_gives in on_offer {
      if one.prefers(second_gives, first_gives) and other.prefers(first_gives, second_gives) {
        return Swap { first, second, first_gives, second_gives }
      }
    }
  }

  none
}
