// The register of every marble and its owner. The shop's jars and the children's pouches aren't
// stored anywhere else. They are counted from here, so they can't disagree.
import json { Json }
import ./editions { Edition, Number, edition_size }
import ./kinds { Kind, Tally, edition_count }

pub const child_count = 60

// A child's place on the school's roll, which they keep until they leave.
pub type Seat = Int where 0 <= it < child_count

pub type Owner = shop | child(Seat)

// Only an edition's marbles have a number.
pub data Marble {
  serial: Int,
  kind: Kind,
  owner: Owner,
  times_won: Int = 0,
  number: Number? = none,
}

// One of an edition, which left the school with this child.
pub data Keepsake { kind: Kind, number: Number, leaver: Text }

pub type Place = held(Owner) | gone(leaver: Text)

type EditionCount = Int where 0 <= it <= edition_count

pub type Register {
  pub readonly all: List<Marble> = [],
  next_serial: Int = 1,
  // They're made in order, so this says which.
  pub readonly editions_made: EditionCount = 0,
  pub readonly gone: List<Keepsake> = [],
}
  // A marble has one owner in its entry, and the serials rise, so it never has a second entry.
  claim every at in 1..@all.size { @all[at - 1].serial < @all[at].serial }
  claim every marble in @all { marble.serial < @next_serial }
  // Each of an edition's marbles has a number from 1 to 24.
  claim every marble in @all { (marble.number is not none) == marble.kind.is_edition() }
  // Once an edition is made, each number is in exactly one place. Until then it's in none.
  claim every edition in Edition.all {
    every number in 1..=24 {
      count_here(@all, edition.kind, number) + count_gone(@gone, edition.kind, number)
        == Int(Int(edition) < @editions_made)
    }
  }
  // An edition's numbers rise with its serials.
  // allow(slow-guard): the inner loop runs only for the editions' 144 marbles
  claim every one in @all {
    one.number is none or every other in @all { are_numbered_in_step(one, other) }
  }

pub Register is Json

fn count_here(marbles: [Marble], kind: Kind, number: Number) -> Int {
  marbles.count(marble => marble.kind == kind and marble.number == number)
}

fn count_gone(keepsakes: [Keepsake], kind: Kind, number: Number) -> Int {
  keepsakes.count(keepsake => keepsake.kind == kind and keepsake.number == number)
}

fn are_numbered_in_step(one: Marble, other: Marble) -> Bool {
  one.kind != other.kind
    or (one.serial < other.serial) == ((one.number else 0) < (other.number else 0))
}

pub fn Register.new() -> Register { Register {} }

// How many marbles this owner has.
pub spec fn Register.held_by(self, owner: Owner) -> Int {
  @all.count(marble => marble.owner == owner)
}

// How many of them are of this kind.
pub spec fn Register.held_of(self, owner: Owner, kind: Kind) -> Int {
  @all.count(marble => marble.owner == owner and marble.kind == kind)
}

// Whether no marble has been made, lost or changed into another. Owners may have changed.
pub spec fn are_same_marbles(before: Register, after: Register) -> Bool {
  editions_stand(before, after)
    and before.all.size == after.all.size
    and every at in 0..before.all.size {
      after.all[at].serial == before.all[at].serial
        and after.all[at].kind == before.all[at].kind
        and after.all[at].number == before.all[at].number
    }
}

// Whether no edition has been made, and none of one has left.
pub spec fn editions_stand(before: Register, after: Register) -> Bool {
  after.editions_made == before.editions_made and identical(after.gone, before.gone)
}

// Whether no edition has been made, and whatever had left is still with its leaver.
pub spec fn keepsakes_stand(before: Register, after: Register) -> Bool {
  after.editions_made == before.editions_made
    and before.gone.size <= after.gone.size
    and every at, keepsake in before.gone { after.gone[at] == keepsake }
}

// Whether these are the same marbles, of which at most some have passed from one child to another.
pub spec fn only_passed_among_children(before: Register, after: Register) -> Bool {
  are_same_marbles(before, after) and every at in 0..before.all.size {
    (after.all[at].owner == :shop) == (before.all[at].owner == :shop)
  }
}

// Whether these are the same marbles, and any that changed hands went from the one to the other.
pub spec fn only_passed(before: Register, after: Register, from: Owner, to: Owner) -> Bool {
  are_same_marbles(before, after) and every at in 0..before.all.size {
    after.all[at].owner == before.all[at].owner
      or before.all[at].owner == from and after.all[at].owner == to
  }
}

// Whether this many marbles of this kind, and no others, have gone from the one owner to the other.
pub spec fn passed(
  before: Register,
  after: Register,
  count: Int,
  kind: Kind,
  from: Owner,
  to: Owner,
) -> Bool {
  only_passed(before, after, from, to)
    and (every owner: Owner {
      after.held_by(owner) == before.held_by(owner) + gain(owner, count, from, to)
    })
    and every owner: Owner, other: Kind {
      after.held_of(owner, other)
        == before.held_of(owner, other)
          + if other == kind { gain(owner, count, from, to) } else { 0 }
    }
}

// What this owner gains when so many marbles go from the one to the other.
pub spec fn gain(owner: Owner, count: Int, from: Owner, to: Owner) -> Int {
  (if owner == to { count } else { 0 }) - (if owner == from { count } else { 0 })
}

// Whether every marble is as it was, and any new ones are in the shop and cost this much in all.
pub spec fn only_delivered(before: Register, after: Register, cents: Int) -> Bool {
  before.all.size <= after.all.size
    and identical(after.gone, before.gone)
    and after.all[..before.all.size] == before.all
    and (every marble in after.all[before.all.size..] { marble.owner == :shop })
    and cost_of(after.all[before.all.size..]) == cents
}

pub spec fn cost_of(marbles: [Marble]) -> Int { marbles.sum(marble => marble.kind.cost) }

// This is the only way that a wholesale marble is made, and it starts in the shop.
pub fn Register.deliver(edit self, kind: Kind, count: Size) {
  require not kind.is_edition()

  claim @all.size == old @all.size + count
  claim only_delivered(old self, self, count * kind.cost)
  claim every at in old @all.size..@all.size { @all[at].kind == kind and @all[at].owner == :shop }

  for _ in 0..count {
    @all.push(Marble { serial: @next_serial, kind, owner: :shop })
    @next_serial += 1
  }
}

pub fn Register.has_made(self, edition: Edition) -> Bool { Int(edition) < @editions_made }

pub fn Register.editions(self) -> List<Edition> {
  Edition.all.filter(edition => @has_made(edition))
}

pub fn Register.next_edition(self) -> Edition? { Edition.all.get(@editions_made) }

// All of an edition is made at once, and starts in the shop.
pub fn Register.make_edition(edit self, edition: Edition) {
  require Int(edition) == @editions_made

  claim @editions_made == old @editions_made + 1 and @all.size == old @all.size + 24
  claim only_delivered(old self, self, edition.kind.box_cost())
  claim every at in old @all.size..@all.size { @all[at].kind == edition.kind }

  for at in 0..edition_size {
    invariant every kind: Kind, number: Number {
      count_here(@all, kind, number)
        == count_here(old @all, kind, number) + Int(kind == edition.kind and number <= at)
    }

    @all.push(Marble { serial: @next_serial, kind: edition.kind, owner: :shop, number: at + 1 })
    @next_serial += 1
  }

  @editions_made += 1
}

// Returns the place in the register of this owner's first marble of this kind. Of an edition,
// that's their lowest number.
pub fn Register.find(self, owner: Owner, kind: Kind) -> Size? {
  claim (result is none) == (@held_of(owner, kind) == 0)
  claim if result is some(at) {
    at < @all.size and @all[at].owner == owner and @all[at].kind == kind
  }

  claim if result is some(at) and @all[at].number is some(lowest) {
    every marble in @all {
      marble.owner != owner or marble.kind != kind or lowest <= (marble.number else 0)
    }
  }

  @all.find_where(marble => marble.kind == kind and marble.owner == owner)
}

pub fn Register.hand_over(edit self, at: Size, to: Owner) {
  claim passed(old self, self, 1, old @all[at].kind, old @all[at].owner, to)

  @all[at].owner = to
}

pub fn Register.award(edit self, at: Size, winner: Seat) {
  claim passed(old self, self, 1, old @all[at].kind, old @all[at].owner, :child(winner))

  @all[at].owner = :child(winner)
  @all[at].times_won += 1
}

// A child who leaves the school takes their marbles, and that's the only way that any go.
pub fn Register.carry_off(edit self, seat: Seat, leaver: Str) {
  claim @all == (old @all).filter(marble => marble.owner != :child(seat))
  claim @all.size == old @all.size - (old self).held_by(:child(seat))
  claim keepsakes_stand(old self, self)
  claim every at in old @gone.size..@gone.size { @gone[at].leaver == leaver }

  // With a loop in place of retain, the prover can see that the serials stay in order.
  var kept = List<Marble>()
  for at, marble in @all {
    invariant every one in kept {
      any earlier in old @all { identical(one, earlier) }
    }

    invariant every kind: Kind, number: Number {
      count_here(kept, kind, number) + count_gone(@gone, kind, number)
        == count_here(@all[..at], kind, number) + count_gone(old @gone, kind, number)
    }

    if marble.owner != :child(seat) {
      kept.push(marble)
    } else if marble.number is some(number) {
      @gone.push(Keepsake { kind: marble.kind, number, leaver })
    }
  }

  @all = kept
}

pub fn Register.tally(self, owner: Owner) -> Tally {
  claim every kind: Kind { result.of(kind) == @held_of(owner, kind) }
  claim result.total() == @held_by(owner)

  var tally = Tally {}
  for marble in @all {
    if marble.owner == owner { tally.add(marble.kind) }
  }

  tally
}

// The numbers that this owner has of an edition, from the lowest up.
pub fn Register.numbers(self, owner: Owner, kind: Kind) -> List<Number> {
  @all.filter_map(marble => if marble.owner == owner and marble.kind == kind {
    marble.number
  } else {
    none
  })
}

// The edition has to have been made.
pub fn Register.place_of(self, kind: Kind, number: Number) -> Place {
  if @all.first_where(it => it.kind == kind and it.number == number) is some(marble) {
    return :held(marble.owner)
  }

  keepsake = @gone.first_where(it => it.kind == kind and it.number == number)
    else panic("each number is somewhere")
  :gone(keepsake.leaver)
}

// Every child's marbles, by seat.
pub fn Register.pouches(self) -> List<Tally> {
  claim result.size == child_count
  claim every seat: Seat, kind: Kind { result[seat].of(kind) == @held_of(:child(seat), kind) }
  claim every seat: Seat { result[seat].total() == @held_by(:child(seat)) }

  var pouches = List.filled(child_count, Tally {})
  for at, marble in @all {
    invariant every seat: Seat, kind: Kind {
      pouches[seat].of(kind) == @all[..at].count(it => it.owner == :child(seat) and it.kind == kind)
    }

    if marble.owner is :child(seat) { pouches[seat].add(marble.kind) }
  }

  pouches
}
