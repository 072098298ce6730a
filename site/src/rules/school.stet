// The sixty children and all of the marbles, with the questions that the rest of the game asks.
import random { Rng }
import ./child { Child, Grade, Nature, Pastime, top_grade }
import ./kinds { Kind, Tally }
import ./marbles { Register, Seat, child_count }
import ./names

pub type Roll = List<Child> where it.size == child_count

pub data School { children: Roll, marbles: Register }

// Whether everyone is the same child as before, in the same grade and with the same grudges.
pub spec fn grudges_stand(before: School, after: School) -> Bool {
  are_same_children(before, after) and every seat: Seat {
    after.children[seat].defeats == before.children[seat].defeats
  }
}

pub spec fn are_same_children(before: School, after: School) -> Bool {
  every seat: Seat {
    after.children[seat].nature == before.children[seat].nature
      and after.children[seat].grade == before.children[seat].grade
  }
}

pub spec fn purses_stand(before: School, after: School) -> Bool {
  every seat: Seat { after.children[seat].purse == before.children[seat].purse }
}

// Whether the marbles, purses and grudges all stand. Keenness and sightings may have changed.
pub spec fn only_moods_changed(before: School, after: School) -> Bool {
  identical(after.marbles, before.marbles)
    and grudges_stand(before, after)
    and purses_stand(before, after)
}

// Most of the children start with a few plain marbles, which the shop sold them last year.
pub fn School.open(edit rng: Rng) -> School {
  var children = List<Child>(), marbles = Register()
  for seat in 0..child_count {
    taken_names = children.map(child => child.nature.name)
    children.push(newcomer(taken_names, 1 + seat % top_grade, edit rng))
    if rng.chance(0.6) {
      children[seat].cheer(55)
      sold_last_year(edit marbles, seat, :clay, rng.between(5, 10))
      sold_last_year(edit marbles, seat, :cats_eye, rng.between(0, 3))
    }
  }

  var school = School { children, marbles }
  for seat in 0..child_count { school.look_around(seat, 24, edit rng) }

  school
}

fn sold_last_year(edit marbles: Register, seat: Seat, kind: Kind, count: Size) {
  for _ in 0..count {
    marbles.deliver(kind, 1)
    marbles.hand_over(marbles.all.size - 1, :child(seat))
  }
}

pub fn newcomer(taken_names: [Text], grade: Grade, edit rng: Rng) -> Child {
  claim result.grade == grade and result.purse == 0
  claim every rival: Seat { result.defeats[rival] == 0 }

  free_names = names.all.filter(name => not taken_names.has(name))

  // Squaring the luck makes most children middling shots, and a few of them very good.
  luck = rng.below(101)
  nature = Nature {
    name: rng.choice(free_names) else panic("there are more names than children"),
    look: u16(rng.below(65536)),
    talent: luck * luck / 100,
    base_allowance: u8(rng.between(8, 20)),
  }

  Child(nature, grade, rng.between(5, 35))
}

pub fn all_seats() -> List<Seat> {
  claim result.size == child_count and every at, seat in result { seat == at }
  claim result.all_distinct(seat => seat)
  claim every seat: Seat { result.count_of(seat) == 1 }

  List.filled_by(child_count, seat => Seat(seat))
}

// The child peeks into some pouches at random.
pub fn School.look_around(edit self, seat: Seat, peeks: Int, edit rng: Rng) {
  claim only_moods_changed(old self, self)

  pouches = @marbles.pouches()
  for _ in 0..peeks { @children[seat].peek_into(pouches[rng.below(child_count)]) }
}

pub fn School.names_of(self, seats: [Seat]) -> List<Text> {
  seats.map(seat => @children[seat].nature.name)
}

pub fn School.pouch(self, seat: Seat) -> Tally { @marbles.tally(:child(seat)) }

// What each child does at recess, by seat.
pub fn School.pastimes(self) -> List<Pastime> {
  claim result.size == child_count
  claim every seat: Seat {
    (result[seat] == :rope) == (@marbles.held_by(:child(seat)) == 0)
  }

  pouches = @marbles.pouches()
  all_seats().map(seat => @children[seat].pastime(pouches[seat].total()))
}

pub fn School.seats_at(self, pastime: Pastime) -> List<Seat> {
  claim every seat: Seat { result.count_of(seat) <= 1 }
  claim every seat: Seat {
    result.has(seat) == (@children[seat].pastime(@marbles.held_by(:child(seat))) == pastime)
  }

  pastimes = @pastimes()
  all_seats().filter(seat => pastimes[seat] == pastime)
}

// What a kind is worth to the middle child. Half of the school rates it at least this highly.
pub fn School.going_rate(self, kind: Kind) -> Int {
  @children.map(child => child.worth_of(kind)).sorted()[child_count / 2]
}

pub fn School.will_play(self, a: Seat, b: Seat) -> Bool {
  claim result == (a != b and @children[a].defeats[b] < 3 and @children[b].defeats[a] < 3)

  a != b and not @children[a].refuses(b) and not @children[b].refuses(a)
}

pub fn School.refused_by(self, seat: Seat) -> List<Seat> {
  all_seats().filter(other => @children[other].refuses(seat))
}
