import ./helpers { new_game_at }

// Returns what it cost. One that's refused has to change nothing.
fn commission(edit game: Game, edition: Edition) -> Int {
  before = game
  carry_out(edit game, :commission(edition))
  expect (game == before) == (game.shop.till == before.shop.till)
  before.shop.till - game.shop.till
}

test "a commission needs the premises and the money, and brings 24 at 60¢ with no offer" {
  var game = new_game_at(:window, till: 5000)
  expect commission(edit game, :moonstone) == 0
  game = new_game_at(:parlor, till: 599)
  expect commission(edit game, :moonstone) == 0
  game = new_game_at(:parlor, till: 600)
  carry_out(edit game, :set_offer(:moonstone, 9))
  expect commission(edit game, :moonstone) == 600
  expect game.shop.stock(game.school.marbles).of(:moonstone) == 24
  expect game.shop.jar(:moonstone) == Jar { price: 60 } and game.school.going_rate(:moonstone) == 60
}

test "editions come in order, and the next can follow in the first week of a new year" {
  var game = new_game_at(:parlor, till: 10_000, week: 23)
  expect commission(edit game, :firefly) == 0 and commission(edit game, :moonstone) == 600
  expect commission(edit game, :firefly) == 0
  _ = game.play_week()
  expect commission(edit game, :moonstone) == 0 and commission(edit game, :firefly) == 1200
}

test "an unused year isn't saved up, and the last three editions need the emporium" {
  var game = new_game_at(:parlor, till: 30_000, week: 23)
  expect commission(edit game, :moonstone) == 600
  game.week = 48
  expect commission(edit game, :firefly) == 1200
  game.week = 59
  expect commission(edit game, :sea_glass) == 0
  game.week = 60
  expect commission(edit game, :sea_glass) == 1800
  for (edition, cost) in [
    (Edition.harlequin, 2400),
    (Edition.comet, 3000),
    (Edition.phoenix, 3600),
  ] {
    game.week += 12
    game.shop.premises = :parlor
    expect commission(edit game, edition) == 0
    game.shop.premises = :emporium
    expect commission(edit game, edition) == cost
  }
}

test "an edition can't be ordered, kept stocked or put in bags" {
  var game = new_game_at(:emporium, till: 10_000)
  _ = commission(edit game, :moonstone)
  (before, kind) = (game, each(Edition.all).kind)
  carry_out(
    edit game,
    each(Decision.order_box(kind), Decision.keep_stocked(kind, true), Decision.set_bag_kind(kind)),
  )
  expect game == before
}
