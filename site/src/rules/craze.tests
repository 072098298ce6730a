import ./helpers { build_grudge, give, plain_school, remake_child }

test "the top five's share leaves out what the shop holds" {
  var school = plain_school()
  expect top_five_share(school) == 0
  school.marbles.deliver(:clay, 500)
  for seat in 0..10 { give(edit school, seat * 5, :clay, seat + 1) }

  // The five biggest hold 40 of the 55.
  expect top_five_share(school) == 72
}

test "a crowd lifts the mood, and a hoard sinks it" {
  expect mood(50, 30) > mood(20, 30) > mood(20, 60)
  expect mood(40, fair_share) == mood(40, 10)
}

test "a hoarder tires of their own hoard before anyone else does" {
  var school = plain_school(), rng = random.new(1)
  give(edit school, 0, :steelie, 60)
  weekend(edit school, 0, edit rng)
  expect school.children[0].worth_of(:steelie) <= 10 and school.going_rate(:steelie) == 60
}

test "in summer ten children leave with their marbles, and ten start with a clean slate" {
  var rng = random.new(2)
  var school = School.open(edit rng)
  give(edit school, 5, :galaxy, 50)
  build_grudge(edit school, 0, against: 5)
  before = school
  leavers = summer(edit school, edit rng)
  expect leavers.size == 10 and leavers[0].name == before.children[5].name()
  expect school.marbles.all.size == before.marbles.all.size - leavers.sum(it => it.marbles)
  expect school.pouch(5).total() == 0 and school.children[0].defeats[5] == 0
  expect school.children[5].grade == 1 and school.children[4].grade == 6
  expect school.pouch(4) == before.pouch(4)
  for grade in 1..=6 {
    expect school.children.count(child => child.grade == grade) == 10
  }
}

test "no newcomer has the name of a child who has just left" {
  var rng = random.new(1)
  var school = School.open(edit rng)
  leavers = summer(edit school, edit rng)
  expect leavers.filter(leaver => school.children.any(child => child.name() == leaver.name)) == []
}

test "over any summer, a name that's in the news or on the roll means just one child" (seed: u32) {
  var rng = random.new(seed)
  var school = School.open(edit rng)
  for _ in 0..3 {
    names = summer(edit school, edit rng).map(leaver => leaver.name) + school.names_of(all_seats())
    expect Set.of(names).size == 70
  }
}

test "a summer forgives each rival one defeat, and the purses of those who stay are kept" {
  var rng = random.new(2)
  var school = School.open(edit rng)
  for rival in 1..=3 { build_grudge(edit school, 0, against: rival, defeats: rival) }
  for seat in [Seat(0), 5] { school.children[seat].receive(40) }
  _ = summer(edit school, edit rng)
  expect school.children[0].defeats[..5] == [0, 0, 1, 2, 0]
  expect school.children[0].purse == 40 and school.children[5].purse == 0
}

test "a newcomer looks around the yard, and so knows what's common" {
  var school = plain_school(), rng = random.new(1)
  for seat in all_seats() { give(edit school, seat, :clay, 1) }
  remake_child(edit school, 7, grade: 6, zeal: 50)
  _ = summer(edit school, edit rng)

  // There are 24 peeks, and only the newcomer's own pouch is empty.
  expect 20 <= school.children[7].seen.of(:clay) <= 24 and school.children[8].seen.total() == 0
}

test "over a weekend old sightings fade, and a child sees their own pouch and two others" {
  var school = plain_school(), rng = random.new(1)
  for seat in all_seats() { give(edit school, seat, :clay, 8) }
  school.children[3].see(:galaxy, 60)
  weekend(edit school, 0, edit rng)
  expect school.children[3].seen.of(:galaxy) == 50
  expect school.children.all(child => child.seen.of(:clay) == 8 + 2 * 5)
}
