// One recess, at which the keen children pair off to play or to swap.
import random { Rng }
import ./child { Pastime }
import ./keeps { Bout, Swap, only_transfers }
import ./kinds { Tally }
import ./marbles { Seat }
import ./school { School }

// This share of pairs look for a swap before they think of playing.
const swap_chance = 0.3

// A child who is turned down by this many others gives up, and loses some keenness.
const most_asked = 3
const sting_of_refusal = 4

pub data Refusal { asker: Seat, refuser: Seat }

// The pouches and pastimes are by seat, as they were when the recess began.
pub data Recess {
  pouches: List<Tally>,
  pastimes: List<Pastime>,
  bouts: List<Bout> = [],
  swaps: List<Swap> = [],
  refusals: List<Refusal> = [],
}

pub spec fn bouts_in(recesses: [Recess]) -> [Bout] { recesses.flat_map(recess => recess.bouts) }

pub spec fn swaps_in(recesses: [Recess]) -> [Swap] { recesses.flat_map(recess => recess.swaps) }

pub fn Recess.begin(school: School) -> Recess {
  Recess { pouches: school.marbles.pouches(), pastimes: school.pastimes() }
}

pub fn hold(edit school: School, edit rng: Rng) -> Recess {
  claim only_transfers(old school, school, result.bouts, result.swaps)

  var recess = Recess.begin(school), waiting = school.seats_at(:marbles)
  rng.shuffle(edit waiting)
  while waiting.pop() is some(asker) {
    asked = children_to_ask(school, asker, waiting)
    refuser = asked.first() else continue
    partner = asked.first_where(seat => not school.children[seat].refuses(asker)) else {
      school.children[asker].cheer(-sting_of_refusal)
      recess.refusals.push(Refusal { asker, refuser })
      continue
    }

    waiting.retain(seat => seat != partner)
    if rng.chance(swap_chance) and keeps.swap(edit school, asker, partner) is some(deal) {
      recess.swaps.push(deal)
    } else if keeps.play(edit school, asker, partner, edit rng) is some(bout) {
      recess.bouts.push(bout)
    }
  }

  recess
}

// Children ask those nearest to their own grade, so the same pairs keep meeting.
fn children_to_ask(school: School, asker: Seat, waiting: [Seat]) -> List<Seat> {
  child = school.children[asker]
  var candidates = waiting.filter(seat => not child.refuses(seat))
  candidates.sort_by(seat => (school.children[seat].grade - child.grade).abs())
  candidates.truncate(most_asked)
  candidates
}
