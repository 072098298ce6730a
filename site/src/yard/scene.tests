import ../rules/helpers { bore, build_grudge, give, plain_school }

pub fn has_room_for_everyone(scene: Scene) -> Bool {
  spots = scene.actors.map(actor => actor.spot)
  are_in_view = spots.all(spot => 15 < spot.x < width - 10 and 230 < spot.y < height - 10)
  are_in_view
    and spots.all(a => spots.count(b => (a.x - b.x).abs() < 30 and (a.y - b.y).abs() < 50) == 1)
}

test "everyone has a place of their own, however the school is divided" {
  (players, readers) = (each(0, 1, 31, 57, 58), each(0, 1, 2))
  var school = plain_school()
  for seat in 0..players + readers { give(edit school, seat, :clay, 1) }
  bore(edit school, from: players, to: players + readers)
  scene = at_rest(school)
  expect has_room_for_everyone(scene)
  expect scene.actors.count(actor => actor.pose == :shooting) == players
  expect scene.actors.count(actor => actor.pose == :reading) == readers
}

test "there's one crown at most, even in a tie" {
  var school = plain_school()
  expect at_rest(school).richest() is none
  for seat in [Seat(8), 20] { give(edit school, seat, :clay, 4) }
  give(edit school, 3, :clay, 3)
  expect at_rest(school).richest() == 8
}

test "between weeks, a child isn't shown playing someone whom they refuse" {
  var school = plain_school()
  for seat in [Seat(0), 1] { give(edit school, seat, :clay, 1) }
  build_grudge(edit school, 0, against: 1)
  scene = at_rest(school)
  expect scene.rings.is_empty() and scene.actors.all(actor => actor.pose != :shooting)

  // They stand back to back.
  (left, right) = (scene.actors[0], scene.actors[1])
  expect left.spot.x < right.spot.x and left.faces_left and not right.faces_left
}

type Few = Int where 0 <= it < 8

test "whatever the grudges, those at a ring would play, and only a grudge keeps a pair from one" (
  players: List<Few>,
  grudges: List<(Few, Few)>,
) {
  var school = plain_school()
  for seat in players { give(edit school, seat, :clay, 1) }
  for (seat, rival) in grudges { build_grudge(edit school, seat, against: rival) }

  scene = at_rest(school)
  expect has_room_for_everyone(scene)
  for a in players {
    for b in players {
      (left, right) = (scene.actors[a], scene.actors[b])
      if right.spot.y != left.spot.y or not 0 < right.spot.x - left.spot.x <= 80 { continue }
      are_willing = school.children[a].defeats[b] < 3 and school.children[b].defeats[a] < 3
      has_ring = scene.rings.any(ring => ring.spot == Spot { x: left.spot.x + 40, y: left.spot.y })
      expect has_ring == are_willing
      expect [left, right].all(actor => (actor.pose == :shooting) == are_willing)
      expect (left.faces_left, right.faces_left) == (not are_willing, are_willing)
    }
  }
}
