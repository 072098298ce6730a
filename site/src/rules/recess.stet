// One recess, at which the keen children pair off to play or to swap.
import random { Rng }
import ./keeps { only_transfers }
import ./marbles { Seat }
import ./round { Refusal, Round }
import ./school { School }

// This share of pairs look for a swap before they think of playing.
const swap_chance = 0.3

// A child who is turned down by this many others gives up, and loses some keenness.
const most_asked = 3
const sting_of_refusal = 4

pub fn hold(edit school: School, edit rng: Rng) -> Round {
  claim only_transfers(old school, school, result.bouts, result.swaps)

  var recess = Round.begin(school), waiting = school.seats_at(:marbles)
  rng.shuffle(edit waiting)
  while waiting.pop() is some(asker) {
    asked = children_to_ask(school, asker, waiting)
    refuser = asked.first() else continue
    partner = asked.first_where(seat => not school.children[seat].refuses(asker)) else {
      school.children[asker].cheer(-sting_of_refusal)
      recess.refusals.push(Refusal { asker, refuser })
      continue
    }

    waiting.retain(seat => seat != partner)
    if rng.chance(swap_chance) and keeps.swap(edit school, asker, partner) is some(deal) {
      recess.swaps.push(deal)
    } else if keeps.play(edit school, asker, partner, edit rng) is some(bout) {
      recess.bouts.push(bout)
    }
  }

  recess
}

// Children ask those nearest to their own grade, so the same pairs keep meeting.
fn children_to_ask(school: School, asker: Seat, waiting: [Seat]) -> List<Seat> {
  child = school.children[asker]
  var candidates = waiting.filter(seat => not child.refuses(seat))
  candidates.sort_by(seat => (school.children[seat].grade - child.grade).abs())
  candidates.truncate(most_asked)
  candidates
}
