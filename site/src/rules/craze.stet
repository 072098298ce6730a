// How the craze feeds itself or fades from week to week, and from year to year.
import random { Rng }
import ./child { top_grade }
import ./marbles { Marble, Owner, Seat, child_count, keepsakes_stand }
import ./school { School, all_seats, are_same_children, newcomer, only_moods_changed, purses_stand }

// When the five biggest pouches hold more than this percent of the marbles, the rest lose heart.
pub const fair_share = 30

// How much keenness any craze loses in a week, and over a summer.
const weekly_fading = 3
const summer_fading = 15

pub data Leaver { name: Text, marbles: Int }

pub spec fn carried_off(leavers: [Leaver]) -> Int { leavers.sum(leaver => leaver.marbles) }

// The percent of the children's marbles that are in the five biggest pouches.
pub fn top_five_share(school: School) -> Int {
  sizes = school.marbles.pouches().map(pouch => pouch.total()).sorted()
  total = sizes.sum()
  if total == 0 { 0 } else { sizes[child_count - 5..].sum() * 100 / total }
}

// Children want to do what the others are doing, unless a few of those have won everything.
pub fn mood(players: Int, top_share: Int) -> Int {
  players / 12 - ((top_share - fair_share) / 4).clamp(0, 5) - weekly_fading
}

// Over the weekend each child pores over their own pouch, and shows it to a friend or two.
pub fn weekend(edit school: School, extra_zeal: Int, edit rng: Rng) {
  claim only_moods_changed(old school, school)

  change = mood(school.seats_at(:marbles).size, top_five_share(school)) + extra_zeal
  pouches = school.marbles.pouches()
  for seat in all_seats() {
    edit child = school.children[seat]
    child.forget_a_little()
    for kind in pouches[seat].kinds() { child.see(kind, pouches[seat].of(kind)) }
    for _ in 0..2 { child.peek_into(pouches[rng.below(child_count)]) }

    // Those who are playing get their ups and downs from their games as well. Those who aren't
    // only watch, and a lively yard slowly tempts them back.
    is_watching = child.pastime(pouches[seat].total()) != :marbles
    child.cheer(if is_watching { change + rng.below(9) } else { change })
  }
}

// Whether this owner is a child who goes at the end of this school year.
pub spec fn is_leaving(school: School, owner: Owner) -> Bool {
  owner is :child(seat) and school.children[seat].grade == 6
}

// Whether the sixth grade has gone with its marbles, its seats have gone to children who start with
// nothing, and everyone else has moved up with all that they had, less one defeat by each rival.
pub spec fn is_summer_between(before: School, after: School) -> Bool {
  after.marbles.all == before.marbles.all.filter(marble => not is_leaving(before, marble.owner))
    and (every seat: Seat {
      (was, now) = (before.children[seat], after.children[seat])
      if is_leaving(before, :child(seat)) {
        now.grade == 1 and now.purse == 0
      } else {
        now.nature == was.nature and now.grade == was.grade + 1 and now.purse == was.purse
      }
    })
    and every seat: Seat, rival: Seat {
      after.children[seat].defeats[rival]
        == if is_leaving(before, :child(seat)) or is_leaving(before, :child(rival)) {
          0
        } else {
          max(0, before.children[seat].defeats[rival] - 1)
        }
    }
}

// The top grade leaves with its marbles, and a new first grade takes its seats.
pub fn summer(edit school: School, edit rng: Rng) -> List<Leaver> {
  claim is_summer_between(old school, school)
  claim keepsakes_stand(old school.marbles, school.marbles)
  claim school.marbles.all.size == old school.marbles.all.size - carried_off(result)
  claim every owner: Owner {
    school.marbles.held_by(owner)
      == if is_leaving(old school, owner) { 0 } else { (old school).marbles.held_by(owner) }
  }

  leaving = all_seats().filter(seat => school.children[seat].grade == top_grade)
  prove every seat: Seat { leaving.has(seat) == is_leaving(school, :child(seat)) }
  move_everyone_up(edit school)
  var leavers = replace_leavers(edit school, leaving, edit rng)

  // The marbles that went from those seats are the sixth grade's.
  proof filter_same(
    (old school).marbles.all,
    marble => not is_among(marble.owner, leaving),
    marble => not is_leaving(old school, marble.owner),
  )

  for seat in leaving { school.look_around(seat, 24, edit rng) }

  leavers.sort_by(leaver => -leaver.marbles)
  leavers
}

fn move_everyone_up(edit school: School) {
  claim identical(school.marbles, old school.marbles)
  claim every seat: Seat {
    (was, now) = ((old school).children[seat], school.children[seat])
    if was.grade < top_grade {
      (now.nature, now.grade, now.purse) == (was.nature, was.grade + 1, was.purse)
        and every rival: Seat { now.defeats[rival] == max(0, was.defeats[rival] - 1) }
    }
  }

  for edit child in school.children {
    if child.grade < top_grade { child.move_up() }
    child.cheer(-summer_fading)
  }
}

fn replace_leavers(edit school: School, seats: [Seat], edit rng: Rng) -> List<Leaver> {
  claim have_left(old school, school, seats)
  claim school.marbles.all.size == old school.marbles.all.size - carried_off(result)

  var leavers = List<Leaver>()
  for done, seat in seats {
    invariant have_left(old school, school, seats[..done])
    invariant school.marbles.all.size == old school.marbles.all.size - carried_off(leavers)

    leavers.push(replace_leaver(edit school, seat, leavers, edit rng))
    proof carried_off_in_turn((old school).marbles.all, seats[..done], seat)
    prove seats[..done + 1] == seats[..done] + [seat]
  }

  leavers
}

// Whether newcomers have taken these seats, and all else stands.
spec fn have_left(before: School, after: School, seats: [Seat]) -> Bool {
  after.marbles.all == before.marbles.all.filter(marble => not is_among(marble.owner, seats))
    and keepsakes_stand(before.marbles, after.marbles)
    and (every owner: Owner {
      after.marbles.held_by(owner)
        == if is_among(owner, seats) { 0 } else { before.marbles.held_by(owner) }
    })
    and (every seat: Seat {
      (was, now) = (before.children[seat], after.children[seat])
      if seats.has(seat) {
        now.grade == 1 and now.purse == 0
      } else {
        now.nature == was.nature and now.grade == was.grade and now.purse == was.purse
      }
    })
    and every seat: Seat, rival: Seat {
      after.children[seat].defeats[rival]
        == if seats.has(seat) or seats.has(rival) {
          0
        } else {
          before.children[seat].defeats[rival]
        }
    }
}

spec fn is_among(owner: Owner, seats: [Seat]) -> Bool { owner is :child(seat) and seats.has(seat) }

proof fn carried_off_in_turn(marbles: [Marble], seats: [Seat], seat: Seat) {
  claim marbles
      .filter(marble => not is_among(marble.owner, seats))
      .filter(marble => not is_among(marble.owner, [seat]))
    == marbles.filter(marble => not is_among(marble.owner, seats + [seat]))
}

// Those who have gone are still in the news, so the newcomer can't have one of their names.
fn replace_leaver(edit school: School, seat: Seat, gone: [Leaver], edit rng: Rng) -> Leaver {
  claim have_left(old school, school, [seat])
  claim school.marbles.all.size == old school.marbles.all.size - result.marbles

  leaver = Leaver { name: school.children[seat].name(), marbles: school.pouch(seat).total() }
  school.marbles.carry_off(seat, leaver.name)
  taken_names = school.names_of(all_seats()) + gone.map(other => other.name)
  school.children[seat] = newcomer(taken_names, 1, edit rng)
  forget_rival(edit school, seat)
  leaver
}

fn forget_rival(edit school: School, gone: Seat) {
  claim identical(school.marbles, old school.marbles)
  claim are_same_children(old school, school) and purses_stand(old school, school)
  claim every seat: Seat, rival: Seat {
    school.children[seat].defeats[rival]
      == if rival == gone { 0 } else { (old school).children[seat].defeats[rival] }
  }

  for edit child in school.children { child.forget_rival(gone) }
}
