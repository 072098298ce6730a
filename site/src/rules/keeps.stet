// The two ways that a marble passes between children: a game for keeps, and a swap.
import random { Rng }
import ./child { Child }
import ./kinds { Kind, Tally }
import ./marbles { Owner, Register, Seat, gain, only_passed, only_passed_among_children }
import ./school { School, are_same_children, purses_stand }

// In this share of games, the children dare each other to stake their best marbles.
const dare_chance = 0.2

const highest_stake = 10

// The prize is the one of the loser's marbles that the winner likes best.
pub data Bout { winner: Seat, loser: Seat, marbles_won: Size, prize: Kind, is_last_marble: Bool }

pub data Swap { first: Seat, second: Seat, first_gives: Kind, second_gives: Kind }

// Whether these games and swaps, and nothing else, have changed the children's pouches and grudges.
pub spec fn only_transfers(before: School, after: School, bouts: [Bout], swaps: [Swap]) -> Bool {
  only_passed_among_children(before.marbles, after.marbles)
    and are_same_children(before, after)
    and purses_stand(before, after)
    // A marble leaves only a child who lost or swapped, and goes only to one who won or swapped.
    and (every at, marble in before.marbles.all {
      after.marbles.all[at].owner == marble.owner
        or may_give(marble.owner, bouts, swaps)
          and may_get(after.marbles.all[at].owner, bouts, swaps)
    })
    and (every seat: Seat {
      after.marbles.held_by(:child(seat))
        == before.marbles.held_by(:child(seat)) + winnings_in(bouts, seat)
    })
    and (every loser: Seat, winner: Seat {
      after.children[loser].defeats[winner]
        == before.children[loser].defeats[winner] + defeats_in(bouts, loser, winner)
    })
    and every bout in bouts { before.will_play(bout.winner, bout.loser) }
}

// One run of games and then another are explained by the two together.
pub proof fn transfers_add_up(
  before: School,
  between: School,
  after: School,
  first: [Bout],
  second: [Bout],
) {
  require only_transfers(before, between, first, []), only_transfers(between, after, second, [])

  claim only_transfers(before, after, first + second, [])
}

// How many marbles this child won, less how many they lost.
pub spec fn winnings_in(bouts: [Bout], seat: Seat) -> Int {
  bouts.sum(bout => gain(:child(seat), bout.marbles_won, :child(bout.loser), :child(bout.winner)))
}

pub spec fn defeats_in(bouts: [Bout], loser: Seat, winner: Seat) -> Int {
  bouts.count(bout => bout.loser == loser and bout.winner == winner)
}

spec fn may_give(owner: Owner, bouts: [Bout], swaps: [Swap]) -> Bool {
  bouts.any(bout => owner == :child(bout.loser)) or has_swapped(owner, swaps)
}

spec fn may_get(owner: Owner, bouts: [Bout], swaps: [Swap]) -> Bool {
  bouts.any(bout => owner == :child(bout.winner)) or has_swapped(owner, swaps)
}

spec fn has_swapped(owner: Owner, swaps: [Swap]) -> Bool {
  swaps.any(deal => owner == :child(deal.first) or owner == :child(deal.second))
}

// Every game, in a tournament or not, is played here. There's none if either child refuses, or has
// nothing to stake.
pub fn play(edit school: School, a: Seat, b: Seat, edit rng: Rng) -> Bout? {
  spec smaller_pouch =
    min((old school).marbles.held_by(:child(a)), (old school).marbles.held_by(:child(b)))
  claim if result is some(bout) { only_transfers(old school, school, [bout], []) }
  claim (result is not none) == (old school.will_play(a, b) and smaller_pouch > 0)
  claim if result is none { identical(school, old school) }

  // Marbles go from the loser to the winner, and the rest stay where they are.
  claim if result is some(bout) {
    ((bout.winner, bout.loser) == (a, b) or (bout.winner, bout.loser) == (b, a))
      and only_passed(old school.marbles, school.marbles, :child(bout.loser), :child(bout.winner))
  }

  // The stake is a third of the smaller pouch, rounded up, and at most ten.
  claim if result is some(bout) {
    bout.marbles_won == min(10, (smaller_pouch + 2) / 3)
      and bout.is_last_marble == (school.marbles.held_by(:child(bout.loser)) == 0)
  }

  if not school.will_play(a, b) { return none }
  (pouch_a, pouch_b) = (school.pouch(a), school.pouch(b))
  marbles_won = stake_size(min(pouch_a.total(), pouch_b.total()))
  is_dare = rng.chance(dare_chance)
  does_a_win = rng.chance(chance_to_beat(school.children[a], school.children[b]))
  (winner, loser) = if does_a_win { (a, b) } else { (b, a) }
  (winners_pouch, losers_pouch) = if does_a_win { (pouch_a, pouch_b) } else { (pouch_b, pouch_a) }
  winnings = stake(school.children[loser], losers_pouch, marbles_won, is_dare)
  prize = try winnings.max_by(kind => school.children[winner].worth_of(kind))

  is_last_marble = marbles_won == losers_pouch.total()
  pay_up(edit school.marbles, winnings, loser, winner)
  school.children[winner].enjoy_win(prize, losers_pouch)
  school.children[loser].suffer_defeat(winner, winners_pouch, is_last_marble)
  Bout { winner, loser, marbles_won, prize, is_last_marble }
}

fn pay_up(edit marbles: Register, winnings: [Kind], loser: Seat, winner: Seat) {
  claim only_passed(old marbles, marbles, :child(loser), :child(winner))
  claim every owner: Owner {
    marbles.held_by(owner)
      == (old marbles).held_by(owner) + gain(owner, winnings.size, :child(loser), :child(winner))
  }

  for kind in winnings {
    marbles.award(marbles.find(:child(loser), kind) else panic("a stake is in the pouch"), winner)
  }
}

// Both put in the same number, which is a third of the smaller pouch. So a game can cost a poor
// child dearly, and never a rich one.
fn stake_size(smaller_pouch: Int) -> Size { smaller_pouch.ceil_div(3).clamp(0, highest_stake) }

fn chance_to_beat(child: Child, rival: Child) -> F64 {
  (own, other) = (F64(child.aim()).powi(2), F64(rival.aim()).powi(2))
  own / (own + other)
}

// A child stakes what they would miss the least, unless it's a dare.
fn stake(child: Child, pouch: Tally, size: Size, is_dare: Bool) -> List<Kind> {
  claim result.size == min(size, pouch.total())

  var marbles = List<Kind>()
  for at, kind in Kind.all {
    invariant marbles.size == pouch.counts[..at].sum(count => Int(count))

    marbles.grow_by(pouch.of(kind), kind)
  }

  marbles.sort_by(kind => child.worth_of(kind))
  if is_dare { marbles.reverse() }
  marbles.truncate(size)
  marbles
}

// Two children swap one marble for another, if they can find a pair that suits them both.
pub fn swap(edit school: School, first: Seat, second: Seat) -> Swap? {
  spec one = old school.children[first]
  spec other = old school.children[second]
  claim if result is some(deal) { only_transfers(old school, school, [], [deal]) }
  claim if result is none { identical(school, old school) }

  // Each of them thinks that they've got the better of it.
  claim if result is some(deal) {
    one.worth_of(deal.second_gives) > one.worth_of(deal.first_gives)
      and other.worth_of(deal.first_gives) > other.worth_of(deal.second_gives)
  }

  claim if result is some(deal) {
    (deal.first, deal.second) == (first, second)
      and just_swapped(old school.marbles, school.marbles, deal)
  }

  deal = try find_deal(school, first, second)
  given = school.marbles.find(:child(first), deal.first_gives) else panic("it was on offer")
  taken = school.marbles.find(:child(second), deal.second_gives) else panic("it was on offer")
  school.marbles.hand_over(given, :child(second))
  school.marbles.hand_over(taken, :child(first))
  school.children[first].enjoy_getting(deal.second_gives)
  school.children[second].enjoy_getting(deal.first_gives)
  deal
}

// Whether two marbles of the agreed kinds have changed places, and no other has moved.
spec fn just_swapped(before: Register, after: Register, deal: Swap) -> Bool {
  before.all.size == after.all.size and any given, one in before.all {
    any taken, other in before.all {
      (one.owner, one.kind) == (Owner.child(deal.first), deal.first_gives)
        and (other.owner, other.kind) == (Owner.child(deal.second), deal.second_gives)
        and after.all[given].owner == other.owner
        and after.all[taken].owner == one.owner
        and every at, marble in before.all { at == given or at == taken or after.all[at] == marble }
    }
  }
}

fn find_deal(school: School, first: Seat, second: Seat) -> Swap? {
  (one, other) = (school.children[first], school.children[second])
  on_offer = school.pouch(second).kinds()
  for first_gives in school.pouch(first).kinds() {
    for second_gives in on_offer {
      if one.prefers(second_gives, first_gives) and other.prefers(first_gives, second_gives) {
        return Swap { first, second, first_gives, second_gives }
      }
    }
  }

  none
}
