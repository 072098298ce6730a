// The kinds of marble: those that the wholesaler sells, and then the limited editions. Nothing here
// says what a kind is worth, since the children go only by how rarely they have seen it.
import json { Json }

pub const wholesale_count = 10
pub const edition_count = 6
pub const kind_count = wholesale_count + edition_count

// The kinds are in the order that a growing shop gets jars for them. A cost is in cents a marble.
// There's only ever one box of an edition.
pub table Kind | label: Str     | cost: Int | box_size: Int {
  clay         | "Clay"         | 2         | 30
  cats_eye     | "Cat's Eye"    | 4         | 20
  peppermint   | "Peppermint"   | 8         | 10
  bluebottle   | "Bluebottle"   | 5         | 20
  bumblebee    | "Bumblebee"    | 10        | 10
  steelie      | "Steelie"      | 7         | 15
  oxblood      | "Oxblood"      | 14        | 8
  onionskin    | "Onionskin"    | 12        | 10
  galaxy       | "Galaxy"       | 18        | 6
  dragon       | "Dragon's Eye" | 25        | 4
  moonstone    | "Moonstone"    | 25        | 24
  firefly      | "Firefly"      | 50        | 24
  sea_glass    | "Sea Glass"    | 75        | 24
  harlequin    | "Harlequin"    | 100       | 24
  comet        | "Comet"        | 125       | 24
  phoenix      | "Phoenix"      | 150       | 24
}

pub fn Kind.is_edition(self) -> Bool { Int(self) >= wholesale_count }

pub fn Kind.box_cost(self) -> Int { @cost * @box_size }

// A number for each kind, such as how many are in a pouch.
pub data Tally { counts: [Size; kind_count] = [0; kind_count] }

pub Tally is Json {
  version = 2
  fn upgrade(take old: TallyV1) -> Tally {
    var tally = Tally {}
    for at, count in old.counts { tally.counts[at] = count }

    tally
  }
}

// A tally as it was saved before there were editions.
data TallyV1 { counts: [Size; 10] = [0; 10] }

pub TallyV1 is Json

pub fn Tally.of(self, kind: Kind) -> Size { @counts[Int(kind)] }

pub fn Tally.set(edit self, kind: Kind, count: Size) { @counts[Int(kind)] = count }

pub fn Tally.add(edit self, kind: Kind, count: Size = 1) { @counts[Int(kind)] += count }

pub fn Tally.total(self) -> Int { @counts.sum(count => Int(count)) }

// The kinds of which there is at least one.
pub fn Tally.kinds(self) -> List<Kind> { Kind.all.filter(kind => @of(kind) > 0) }

expect Kind.all.size == kind_count
