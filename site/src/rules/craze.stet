// How the craze feeds itself or fades from week to week, and from year to year.
import random { Rng }
import ./child { top_grade }
import ./marbles { Seat, child_count }
import ./school { School, all_seats, newcomer }

// When the five biggest pouches hold more than this percent of the marbles, the rest lose heart.
pub const fair_share = 30

// How much keenness any craze loses in a week, and over a summer.
const weekly_fading = 3
const summer_fading = 15

pub data Leaver { name: Text, marbles: Int }

// The percent of the children's marbles that are in the five biggest pouches.
pub fn top_five_share(school: School) -> Int {
  sizes = school.marbles.pouches().map(pouch => pouch.total()).sorted()
  total = sizes.sum()
  if total == 0 { 0 } else { sizes[child_count - 5..].sum() * 100 / total }
}

// Children want to do what the others are doing, unless a few of those have won everything.
pub fn mood(players: Int, top_share: Int) -> Int {
  players / 12 - ((top_share - fair_share) / 4).clamp(0, 5) - weekly_fading
}

// Over the weekend each child pores over their own pouch, and shows it to a friend or two.
pub fn weekend(edit school: School, extra_zeal: Int, edit rng: Rng) {
  change = mood(school.seats_at(:marbles).size, top_five_share(school)) + extra_zeal
  pouches = school.marbles.pouches()
  for seat in all_seats() {
    edit child = school.children[seat]
    child.forget_a_little()
    for kind in pouches[seat].kinds() { child.see(kind, pouches[seat].of(kind)) }
    for _ in 0..2 { child.peek_into(pouches[rng.below(child_count)]) }

    // Those who are playing get their ups and downs from their games as well. Those who aren't
    // only watch, and a lively yard slowly tempts them back.
    is_watching = child.pastime(pouches[seat].total()) != :marbles
    child.cheer(if is_watching { change + rng.below(9) } else { change })
  }
}

// The top grade leaves with its marbles, and a new first grade takes its seats.
pub fn summer(edit school: School, edit rng: Rng) -> List<Leaver> {
  leaving = all_seats().filter(seat => school.children[seat].grade == top_grade)
  for edit child in school.children {
    if child.grade < top_grade { child.move_up() }
    child.cheer(-summer_fading)
  }

  var leavers = List<Leaver>()
  for seat in leaving { leavers.push(replace_leaver(edit school, seat, edit rng)) }
  for seat in leaving { school.look_around(seat, 24, edit rng) }

  leavers.sort_by(leaver => -leaver.marbles)
  leavers
}

fn replace_leaver(edit school: School, seat: Seat, edit rng: Rng) -> Leaver {
  leaver = Leaver { name: school.children[seat].name(), marbles: school.pouch(seat).total() }
  school.marbles.carry_off(seat)
  school.children[seat] = newcomer(school.children, 1, edit rng)
  for edit child in school.children { child.forget_rival(seat) }

  leaver
}
