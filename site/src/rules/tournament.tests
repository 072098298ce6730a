import ./helpers { build_grudge, give, plain_school, remake_child }
import ./round { Refusal }

const open_cup = Sponsorship { cup: :open, prize: :galaxy }

// The first children have five marbles each, and a higher seat has the better aim.
fn school_with_players(count: Int) -> School {
  var school = plain_school()
  school.marbles.deliver(:galaxy, 1)
  for seat in all_seats() {
    remake_child(edit school, seat, talent: seat % 20 * 5, zeal: 0)
    if seat < count { give(edit school, seat, :clay, 5) }
  }

  school
}

test "each cup draws its own eight" {
  school = school_with_players(12)
  expect entrants(school, :open) == [11, 10, 9, 8, 7, 6, 5, 4]
  expect entrants(school, :beginners) == [0, 1, 2, 3, 4, 5, 6, 7]
}

test "a knockout of any size has one champion, who gets the prize" {
  (count, plan) = (each(2..=8), Sponsorship { cup: each(Cup.open, :beginners), prize: :galaxy })
  var school = school_with_players(count), rng = random.new(1)
  cup = hold(edit school, plan, 3, edit rng) else panic("there were enough entrants")
  expect cup.rounds().sum(round => round.bouts.size) == count - 1
  expect school.pouch(cup.champion).of(:galaxy) == 1 and school.children[cup.champion].losses == 0
}

test "one entrant isn't a tournament" {
  var school = school_with_players(1), rng = random.new(1)
  expect hold(edit school, open_cup, 3, edit rng) is none
  expect school == school_with_players(1)
}

test "a child drops out rather than play someone whom they refuse" {
  var school = school_with_players(2), rng = random.new(each(0..6))
  build_grudge(edit school, 1, against: 0)
  cup = hold(edit school, open_cup, 3, edit rng) else panic("there were enough entrants")
  expect cup.champion == 0 and cup.final[0].refusals == [Refusal { asker: 0, refuser: 1 }]
  expect school.pouch(1).total() == 5
}

test "the crowd is stirred less by a common prize, or soon after another tournament" {
  (sightings, weeks_rested, zeal) = each((0, 9, 18), (60, 3, 8), (0, 1, 6))
  var school = school_with_players(4), rng = random.new(1)
  school.children[40].see(:galaxy, sightings)
  _ = hold(edit school, open_cup, weeks_rested, edit rng)
  expect school.children[40].zeal == zeal
}

test "everyone sees the prize, and the Beginners' Cup thrills only those who are in it" {
  var school = school_with_players(4)
  excite(edit school, Sponsorship { cup: :beginners, prize: :galaxy }, [0, 1, 2, 3], 3)
  expect school.children.all(child => child.seen.of(:galaxy) == 1)

  // A prize that's worth 60¢ adds 12.
  expect school.children[2].zeal == 40 + 12 and school.children[4].zeal == 1 + 12
}

test "a longer final changes neither the earlier rounds, the byes nor the crowd" {
  (count, cup, seed) = (each(2..=8), each(Cup.open, :beginners), each(0..3))
  var short_school = school_with_players(count), short_rng = random.new(seed)
  var long_school = copy short_school, long_rng = copy short_rng
  plan = Sponsorship { cup, prize: :galaxy }
  short = hold(edit short_school, plan, 3, edit short_rng) else panic("there are entrants")
  long = hold(edit long_school, Sponsorship { ..plan, is_best_of_three: true }, 3, edit long_rng)
    else panic("there are entrants")
  expect short.final.size == 1 and long.final.size > 1
  expect long.bracket == short.bracket and long.final[0] == short.final[0]
  for seat in all_seats().filter(seat => seat != long.champion and seat != long.runner_up) {
    expect long_school.children[seat] == short_school.children[seat]
  }
}
