import ./helpers { give, plain_school, remake_child }

// Each of the two has a common Clay and a rare Galaxy.
fn two_rivals() -> School {
  var school = plain_school()
  for seat in [Seat(0), 1] {
    give(edit school, seat, :clay, 1)
    give(edit school, seat, :galaxy, 1)
    school.children[seat].see(:clay, 100)
  }

  school
}

test "the winner keeps the loser's marble, and both see each other's pouch" {
  var school = two_rivals(), rng = random.new(each(0..10))
  bout = play(edit school, 0, 1, edit rng) else panic("they should have played")
  expect school.pouch(bout.winner).total() == 3 and school.pouch(bout.loser).total() == 1
  expect school.pouch(bout.winner).of(bout.prize) == 2 and not bout.is_last_marble
  expect school.children[bout.loser].defeats[bout.winner] == 1
  expect school.children[bout.loser].seen.of(:galaxy) == 1
}

test "the stake is a third of the smaller pouch, and at most ten" {
  (poor, rich, stake) = each((1, 50, 1), (7, 50, 3), (9, 9, 3), (40, 50, 10))
  var school = plain_school(), rng = random.new(each(0..4))
  give(edit school, 0, :clay, poor)
  give(edit school, 1, :clay, rich)
  bout = play(edit school, 0, 1, edit rng) else panic("they should have played")
  expect bout.marbles_won == stake
  expect school.pouch(0).total() == if bout.winner == 0 { poor + stake } else { poor - stake }
}

test "children stake their commonest marble, except in about one game in five" {
  var rng = random.new(1), treasures_lost = 0
  for _ in 0..300 {
    var school = two_rivals()
    if play(edit school, 0, 1, edit rng)?.prize == :galaxy { treasures_lost += 1 }
  }

  expect 40 < treasures_lost < 80
}

test "the better shot wins most games" {
  var rng = random.new(1), wins = 0
  for _ in 0..300 {
    var school = two_rivals()
    remake_child(edit school, 1, talent: 100, grade: 6)
    if play(edit school, 0, 1, edit rng)?.winner == 1 { wins += 1 }
  }

  // An aim of 86 should beat one of 44 in 79 games out of 100.
  expect 215 < wins < 260
}

test "a child who loses their last marble takes up jump rope" {
  var school = plain_school(), rng = random.new(1)
  give(edit school, 0, :clay, 1)
  give(edit school, 1, :clay, 1)
  bout = play(edit school, 0, 1, edit rng) else panic("they should have played")
  expect bout.is_last_marble and school.pastimes()[bout.loser] == :rope
  expect play(edit school, 0, 1, edit rng) is none
}

test "two children stop playing once one has lost three times" {
  var school = plain_school(), rng = random.new(each(0..10))
  give(edit school, 0, :clay, 20)
  give(edit school, 1, :clay, 20)
  for _ in 0..20 { _ = play(edit school, 0, 1, edit rng) }
  expect max(school.children[0].losses, school.children[1].losses) == 3
  expect min(school.children[0].losses, school.children[1].losses) < 3
}

test "children swap only when each gets a kind that they've seen less of" {
  var school = plain_school()
  give(edit school, 0, :clay, 1)
  give(edit school, 1, :steelie, 1)
  school.children[0].see(:clay, 30)
  expect swap(edit school, 0, 1) is none
  school.children[1].see(:steelie, 30)
  expect swap(edit school, 0, 1) is not none
  expect school.pouch(0).kinds() == [Kind.steelie] and school.pouch(1).kinds() == [Kind.clay]
}

test "a swap moves one marble each way, and leaves the rest of both pouches" {
  var school = plain_school()
  give(edit school, 0, :clay, 3)
  give(edit school, 1, :steelie, 4)
  school.children[0].see(:clay, 30)
  school.children[1].see(:steelie, 30)
  expect swap(edit school, 0, 1)
    == Swap { first: 0, second: 1, first_gives: :clay, second_gives: :steelie }
  expect (school.pouch(0).of(:clay), school.pouch(0).of(:steelie)) == (2, 1)
  expect (school.pouch(1).of(:clay), school.pouch(1).of(:steelie)) == (1, 3)

  // Each has now seen the kind that they got.
  expect (school.children[0].seen.of(:clay), school.children[0].seen.of(:steelie)) == (30, 2)
  expect (school.children[1].seen.of(:clay), school.children[1].seen.of(:steelie)) == (2, 30)
}

test "the winner sees the prize twice over, and each child gets a peek at the other's pouch" {
  var school = plain_school(), rng = random.new(each(0..4))
  kinds = [Kind.clay, :galaxy]
  for seat, kind in kinds { give(edit school, seat, kind, 3) }
  bout = play(edit school, 0, 1, edit rng) else panic("they should have played")
  (winner, loser) = (school.children[bout.winner], school.children[bout.loser])
  expect winner.seen.of(kinds[bout.loser]) == 2 + 3 and winner.seen.total() == 5
  expect loser.seen.of(kinds[bout.winner]) == 3 and loser.seen.total() == 3
}
