// The limited editions that a shop can commission, and what each takes to become a Classic.
import ./kinds { Kind, edition_count }
import ./rarity { rarity_at }
import ./school { School, all_seats }
import ./shop { Premises }

pub const edition_size = 24

// A good week needs this many children to own one.
pub const owners_needed = 14

// Which of its edition's marbles one is.
pub type Number = Int where 1 <= it <= edition_size

// They're commissioned in this order, by a shop that has at least these premises.
pub table Edition | kind: Kind | premises: Premises | weeks_needed: Int {
  moonstone       | :moonstone | :parlor            | 2
  firefly         | :firefly   | :parlor            | 3
  sea_glass       | :sea_glass | :parlor            | 4
  harlequin       | :harlequin | :emporium          | 5
  comet           | :comet     | :emporium          | 6
  phoenix         | :phoenix   | :emporium          | 7
}

// A hopeful edition still needs good weeks, and could yet have them.
pub type Standing = uncommissioned | hopeful | classic | lost

// How many children have one.
pub fn Edition.owners(self, school: School) -> Int {
  claim result == owners_of(school, @kind)

  pouches = school.marbles.pouches()
  all_seats().count(seat => pouches[seat].of(@kind) > 0)
}

spec fn owners_of(school: School, kind: Kind) -> Int {
  all_seats().count(seat => school.marbles.held_of(:child(seat), kind) > 0)
}

// How many are in the shop and the pouches together.
pub fn Edition.remaining(self, school: School) -> Int {
  school.marbles.all.count(marble => marble.kind == @kind)
}

// The figures are written out, so that the rule doesn't move with the constants.
pub spec fn Edition.is_widely_treasured(self, school: School) -> Bool {
  owners_of(school, @kind) >= 14 and school.going_rate(@kind) >= 35
}

pub fn Edition.has_good_week(self, school: School) -> Bool {
  claim result == @is_widely_treasured(school)

  @owners(school) >= owners_needed and rarity_at(school.going_rate(@kind)) == :treasure
}

expect Edition.all.size == edition_count
expect Edition.all.map(edition => edition.kind) == Kind.all.filter(kind => kind.is_edition())
expect Edition.all.all(edition => edition.kind.box_size == edition_size)
