import ./helpers { build_grudge, give, plain_school }

test "a new school has ten children in each grade, with different names" {
  var rng = random.new(each(0..5))
  school = School.open(edit rng)
  for grade in 1..=6 {
    expect school.children.count(child => child.grade == grade) == 10
  }

  expect Set.of(school.children.map(child => child.nature.name)).size == 60
  expect school.marbles.tally(:shop).total() == 0
  expect school.going_rate(:clay) < school.going_rate(:cats_eye) < school.going_rate(:peppermint)
}

test "the going rate is what at least half of the children would pay" {
  var school = plain_school()
  for seat in 0..30 { school.children[seat].see(:clay, 48) }
  expect school.going_rate(:clay) == 60
  school.children[30].see(:clay, 12)
  expect school.going_rate(:clay) == 30
}

test "one child's grudge stops a game, whichever of them asks" {
  var school = plain_school()
  build_grudge(edit school, 4, against: 9)
  expect not school.will_play(4, 9) and not school.will_play(9, 4) and school.will_play(4, 8)
  expect school.refused_by(9) == [4] and school.refused_by(4).is_empty()
}

test "children are sorted by what they do at recess" {
  var school = plain_school()
  give(edit school, 1, :clay, 2)
  give(edit school, 2, :clay, 2)
  school.children[2].cheer(-100)
  expect school.seats_at(:marbles) == [1] and school.seats_at(:comics) == [2]
  expect school.seats_at(:rope).size == 58
}
