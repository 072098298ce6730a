// These play whole games, to check that the choices matter in the way that the page says they do.
import ./craze
import ./game { Game }
import ./shop { Price }
import ./shopkeepers { mind_the_jars, play_careful_week, play_carefully_until }

test "a shop that only sells sees a few children win everything, and the craze die" {
  var game = Game(each(1..=3))
  while game.ending() is none and game.week < 36 {
    mind_the_jars(edit game)
    _ = game.play_week()
  }

  expect game.ending() == :craze_over and game.week >= 10
  expect craze.top_five_share(game.school) > 50 and game.school.seats_at(:rope).size > 30
}

test "a shop that looks after the playground becomes the emporium, after some years" {
  set_time_limit(120s)
  var game = Game(each(1..=3))
  while game.shop.premises != :emporium and game.week < 120 {
    expect game.ending() is none
    play_careful_week(edit game)
  }

  expect game.shop.premises == :emporium and game.week > 30
}

test "a treasure that's sold cheaply by the box becomes common" {
  var game = Game(1)
  game.shop.jar(:peppermint).price = 9
  expect game.school.going_rate(:peppermint) == 60
  for _ in 0..8 {
    for _ in 0..4 { game.shop.order_box(edit game.school.marbles, :peppermint) }
    _ = game.play_week()
  }

  expect game.school.going_rate(:peppermint) < 20
}

// The first and third games' figures come from the release before editions. The second's are later,
// since it has a buyback that would cut into the rent. The digest covers every week's till and
// pouches.
test "with no edition, sixty weeks play out as they're on record" {
  set_time_limit(120s)
  (seed, till, expected) = each((1, 984, 815606033), (2, 3795, 100306583), (3, 9052, 348704460))
  var game = Game(seed), digest = 0
  for _ in 0..60 {
    play_careful_week(edit game)
    digest = (digest * 31 + game.shop.till) % 1_000_000_007
    for pouch in game.school.marbles.pouches() {
      for kind in game.shop.premises.kinds() {
        digest = (digest * 31 + pouch.of(kind)) % 1_000_000_007
      }
    }
  }

  expect (game.shop.till, digest) == (till, expected)
}

test "a fourth-year shop that offers 1¢ under each price isn't closed for debt" {
  set_time_limit(120s)
  var game = Game(each(1..=3))
  play_carefully_until(edit game, 36)
  for _ in 0..6 {
    for kind in game.kinds() { game.shop.jar(kind).offer = game.shop.jar(kind).price - 1 }
    _ = game.play_week()
    expect game.ending() != :in_debt
  }
}

fn is_classic_in_a_year(take game: Game, price: Price) -> Bool {
  game.commission(:moonstone)
  expect game.standing(:moonstone) == :hopeful
  game.shop.jar(:moonstone).price = price
  play_carefully_until(edit game, game.week + 12)
  game.standing(:moonstone) == :classic
}

test "Moonstone mostly becomes a Classic within its year at 55¢, and seldom at 30¢" {
  set_time_limit(120s)
  var games = List.filled_by(10, at => Game(at + 1))
  for edit game in games { play_carefully_until(edit game, 36) }

  expect games.count(game => is_classic_in_a_year(game, 55)) >= 6
  expect games.count(game => is_classic_in_a_year(game, 30)) <= 2
}
