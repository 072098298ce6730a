import ../rules/helpers { give, plain_school }

pub fn has_room_for_everyone(scene: Scene) -> Bool {
  spots = scene.actors.map(actor => actor.spot)
  are_in_view = spots.all(spot => 15 < spot.x < width - 10 and 230 < spot.y < height - 10)
  are_in_view
    and spots.all(a => spots.count(b => (a.x - b.x).abs() < 30 and (a.y - b.y).abs() < 50) == 1)
}

test "everyone has a place of their own, however the school is divided" {
  (players, readers) = (each(0, 1, 31, 57, 58), each(0, 1, 2))
  var school = plain_school()
  for seat in 0..players + readers {
    give(edit school, seat, :clay, 1)
    if seat >= players { school.children[seat].cheer(-100) }
  }

  scene = at_rest(school)
  expect has_room_for_everyone(scene)
  expect scene.actors.count(actor => actor.pose == :shooting) == players
  expect scene.actors.count(actor => actor.pose == :reading) == readers
}

test "there's one crown at most, even in a tie" {
  var school = plain_school()
  expect at_rest(school).richest() is none
  for seat in [Seat(8), 20] { give(edit school, seat, :clay, 4) }
  give(edit school, 3, :clay, 3)
  expect at_rest(school).richest() == 8
}

test "between weeks, a child isn't shown playing someone whom they refuse" {
  var school = plain_school()
  for seat in [Seat(0), 1] { give(edit school, seat, :clay, 1) }
  for _ in 0..3 { school.children[0].note_defeat(1) }
  scene = at_rest(school)
  expect scene.rings.is_empty() and scene.actors.all(actor => actor.pose != :shooting)
}
