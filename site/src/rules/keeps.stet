// The two ways that a marble passes between children: a game for keeps, and a swap.
import random { Rng }
import ./child { Child }
import ./kinds { Kind, Tally }
import ./marbles { Marble, Seat, only_passed_among_children }
import ./school { School }

// In this share of games, the children dare each other to stake their best marbles.
const dare_chance = 0.2

pub data Bout {
  winner: Seat,
  loser: Seat,
  prize: Marble,
  winners_stake: Kind,
  is_last_marble: Bool,
}

pub data Swap { first: Seat, second: Seat, first_gives: Kind, second_gives: Kind }

// Whether no marble has been made, lost or taken from the shop, and no purse has changed.
pub spec fn only_transfers(before: School, after: School) -> Bool {
  only_passed_among_children(before.marbles.all, after.marbles.all)
    and every seat: Seat { after.children[seat].purse == before.children[seat].purse }
}

// Every game, in a tournament or not, is played here. There's none if either child refuses, or has
// nothing to stake.
pub fn play(edit school: School, a: Seat, b: Seat, edit rng: Rng) -> Bout? {
  spec before = old school.marbles.all
  claim only_transfers(old school, school)
  claim if old school.children[a].refuses(b) or old school.children[b].refuses(a) { result is none }
  claim if result is none { identical(school, old school) }

  // One marble goes from the loser to the winner, and the rest stay where they are.
  claim if result is some(bout) {
    ((bout.winner, bout.loser) == (a, b) or (bout.winner, bout.loser) == (b, a))
      and any won in 0..before.size {
        before[won].owner == :child(bout.loser)
          and bout.prize.owner == :child(bout.winner)
          and school.marbles.all[won] == bout.prize
          and every at in 0..before.size { at == won or school.marbles.all[at] == before[at] }
      }
  }

  if not school.will_play(a, b) { return none }
  is_dare = rng.chance(dare_chance)
  does_a_win = rng.chance(chance_to_beat(school.children[a], school.children[b]))
  (winner, loser) = if does_a_win { (a, b) } else { (b, a) }
  (winners_pouch, losers_pouch) = (school.pouch(winner), school.pouch(loser))
  winners_stake = try stake(school.children[winner], winners_pouch, is_dare)
  losers_stake = try stake(school.children[loser], losers_pouch, is_dare)
  at = try school.marbles.find(:child(loser), losers_stake)

  is_last_marble = losers_pouch.total() == 1
  school.marbles.award(at, winner)
  school.children[winner].enjoy_win(losers_stake, losers_pouch)
  school.children[loser].suffer_defeat(winner, winners_pouch, is_last_marble)
  Bout { winner, loser, prize: school.marbles.all[at], winners_stake, is_last_marble }
}

fn chance_to_beat(child: Child, rival: Child) -> F64 {
  (own, other) = (F64(child.aim()).powi(2), F64(rival.aim()).powi(2))
  own / (own + other)
}

// A child stakes what they would miss the least, unless it's a dare.
fn stake(child: Child, pouch: Tally, is_dare: Bool) -> Kind? {
  if is_dare {
    pouch.kinds().max_by(kind => child.worth_of(kind))
  } else {
    pouch.kinds().min_by(kind => child.worth_of(kind))
  }
}

// Two children swap one marble for another, if they can find a pair that suits them both.
pub fn swap(edit school: School, first: Seat, second: Seat) -> Swap? {
  spec one = old school.children[first]
  spec other = old school.children[second]
  claim only_transfers(old school, school)
  claim if result is none { identical(school, old school) }

  // Each of them thinks that they've got the better of it.
  claim if result is some(deal) {
    one.worth_of(deal.second_gives) > one.worth_of(deal.first_gives)
      and other.worth_of(deal.first_gives) > other.worth_of(deal.second_gives)
  }

  deal = try find_deal(school, first, second)
  given = try school.marbles.find(:child(first), deal.first_gives)
  taken = try school.marbles.find(:child(second), deal.second_gives)
  school.marbles.hand_over(given, :child(second))
  school.marbles.hand_over(taken, :child(first))
  school.children[first].enjoy_getting(deal.second_gives)
  school.children[second].enjoy_getting(deal.first_gives)
  deal
}

fn find_deal(school: School, first: Seat, second: Seat) -> Swap? {
  (one, other) = (school.children[first], school.children[second])
  on_offer = school.pouch(second).kinds()
  for first_gives in school.pouch(first).kinds() {
    for second_gives in on_offer {
      if one.prefers(second_gives, first_gives) and other.prefers(first_gives, second_gives) {
        return Swap { first, second, first_gives, second_gives }
      }
    }
  }

  none
}
