import ./helpers { build_grudge, give, plain_school }

test "only keen children with marbles take part, and each only once" {
  var rng = random.new(each(0..5))
  var school = School.open(edit rng)
  players = school.seats_at(:marbles)
  recess = hold(edit school, edit rng)
  busy = recess.bouts.flat_map(bout => [bout.winner, bout.loser])
    + recess.swaps.flat_map(deal => [deal.first, deal.second])
  expect busy.all(seat => players.has(seat)) and Set.of(busy).size == busy.size
  expect busy.size >= players.size - 1
}

test "a champion whom everyone refuses gets no game, and loses heart" {
  var school = plain_school(), rng = random.new(3), refusals = 0
  for seat in [Seat(0), 1, 2] { give(edit school, seat, :clay, 30) }
  for seat in 1..=2 { build_grudge(edit school, seat, against: 0) }
  for _ in 0..10 {
    refusals += hold(edit school, edit rng).refusals.count(it => it.asker == 0)
  }

  expect school.pouch(0).total() == 30 and school.children[0].wins == 0
  expect refusals > 0 and school.children[0].zeal == 100 - 4 * refusals
}

test "an empty yard has a quiet recess" {
  var school = plain_school(), rng = random.new(1)
  recess = hold(edit school, edit rng)
  expect recess.bouts.is_empty() and recess.swaps.is_empty() and recess.refusals.is_empty()
}

test "a child doesn't ask someone whom they refuse, and finds another game" {
  var school = plain_school()
  build_grudge(edit school, 0, against: 1)
  expect children_to_ask(school, 0, [1, 2]) == [2] and children_to_ask(school, 1, [0, 2]) == [0, 2]
}
