import ../rules/helpers { give, plain_game, plain_school, show_everyone }
import ../rules/marbles { Register }

// Everyone has marbles, thinks every kind is worth 30¢, and finds the jars full.
fn thriving() -> Game {
  var game = plain_game(week: 5)
  for kind in game.shop.premises.kinds() {
    game.school.marbles.deliver(kind, 10)
    game.shop.jar(kind).price = 20
    show_everyone(edit game.school, kind, 12)
  }

  for seat in 0..60 { give(edit game.school, seat, :clay, 1) }

  game
}

fn says(game: Game, words: Str) -> Bool { advice(game).text.contains(words) }

test "trouble is pointed out ahead of chances" {
  var game = thriving()
  expect says(game, "All's well")
  game.shop.jar(:clay).price = 14
  expect says(game, "far more for Clay")
  game.shop.till = 2300
  expect says(game, "afford the Marble Shelves")
  game.shop.premises = :shelves
  expect says(game, "jar is empty, and they're worth 60¢")
  for seat in 0..30 { game.school.children[seat].cheer(-70) }
  expect says(game, "A tournament")
  give(edit game.school, 0, :clay, 40)
  expect says(game, "Five children hold 45%")
  for seat in 45..60 { game.school.marbles.carry_off(seat, "Cass") }
  expect says(game, "15 children have no marbles") and says(game, "Give out beginner bags")
  game.shop.jar(:cats_eye).price = 31
  expect says(game, "Cat's Eye is worth 31¢") and not advice(game).is_urgent
  game.school.marbles = Register()
  expect says(game, "nothing to sell")
  game.weeks_in_debt = 1
  expect says(game, "2 weeks to catch up") and advice(game).is_urgent
  game.quiet_weeks = 2
  expect says(game, "1 week to get 8 children")
}

test "a dying craze doesn't hide the last week to pay the rent" {
  game = Game { ..thriving(), weeks_in_debt: 2, quiet_weeks: 1 }
  expect advice(game).text.starts_with("You're behind with the rent, and have 1 week to catch up.")
}

test "each threat is named with its deadline, and the first deadline is the day the shop closes" {
  (weeks_in_debt, quiet_weeks) = (each(0..3), each(0..3))
  var game = Game { ..thriving(), weeks_in_debt, quiet_weeks }
  note = advice(game)
  (to_pay, to_revive) = (3 - weeks_in_debt, 3 - quiet_weeks)
  expect note.text.contains("{to_pay.with_noun("week", "weeks")} to catch up") == (to_pay < 3)
  expect note.text.contains("{to_revive.with_noun("week", "weeks")} to get 8") == (to_revive < 3)
  expect note.is_urgent == (to_pay < 3 or to_revive < 3)
  if not note.is_urgent { return }

  // Nothing gets better from here on.
  game.school = plain_school()
  game.shop.till = -1000
  var weeks_left = 0
  while game.ending() is none {
    _ = game.play_week()
    weeks_left += 1
  }

  expect note.text.words().list().filter_map(word => word.to_int()).first() == weeks_left
}

test "an edition is mentioned just when it could be commissioned, beside the other advice" {
  var game = thriving()
  game.shop.till = 600
  expect not says(game, "Moonstone")
  game.shop.premises = :parlor
  expect says(game, "You could commission Moonstone now.") and says(game, "jar is empty")
  game.commission(:moonstone)
  game.shop.till = 1200
  expect not says(game, "commission")
  game.week = 12
  expect says(game, "commission Firefly")
  game.shop.till = 1199
  expect not says(game, "commission")
}

test "there's a warning only for an edition that needs good weeks, and is in stock below its worth" {
  (price, good_weeks, sold, have_left) = (each(59, 60), each(1, 2), each(11, 24), each(false, true))
  var game = thriving()
  give(edit game.school, 0, :moonstone, sold)
  if have_left { game.school.marbles.carry_off(0, "Cass") }
  game.shop.jar(:moonstone).price = price
  game.good_weeks[0] = good_weeks
  game.shop.jar(:clay).price = 99
  expect says(
    game,
    "Moonstone is priced below the 60¢ it's worth. A few children will buy them all",
  ) == ((price, good_weeks, sold, have_left) == (59, 1, 11, false))
}

test "an edition's empty jar is never one to fill" {
  var game = thriving()
  for seat in 0..24 { give(edit game.school, seat, :moonstone, 1) }
  expect says(game, "All's well")
}

// It's a parlor, and the first child would sell back twelve Clay at 10¢.
fn thriving_with_a_seller(till: Int) -> Game {
  var game = thriving()
  (game.shop.premises, game.shop.till) = (:parlor, till)
  for kind in game.shop.premises.kinds() {
    game.school.marbles.deliver(kind, 10)
    game.shop.jar(kind).price = 30
  }

  for seat in 1..60 { give(edit game.school, seat, :clay, 9) }
  give(edit game.school, 0, :clay, 29)
  game.school.children[0].see(:clay, 708)
  game.shop.jar(:clay).offer = 10
  game
}

test "lower offers are suggested just when what's on offer would cut into the rent" {
  (till, offer, is_too_high) =
    each((319, 10, true), (320, 10, false), (100, 10, true), (100, 0, false))
  var game = thriving_with_a_seller(till)
  game.shop.jar(:clay).offer = offer
  expect says(game, "Try lower offers.") == is_too_high
  expect says(game, "All's well") == (not is_too_high)
}

test "what's on offer is added up over the children, with each kind at its own offer" {
  var game = thriving_with_a_seller(200 + 12 * 10 + 3 * 7)
  give(edit game.school, 1, :cats_eye, 3)
  game.school.children[1].see(:cats_eye, 708)
  game.shop.jar(:cats_eye).offer = 7
  expect says(game, "All's well")
  game.shop.till -= 1
  expect advice(game) == Advice {
    text: "The children would sell back more than the till can pay for after the rent. Try lower offers.",
  }
}

test "even the least of her other advice comes ahead of lower offers" {
  var game = thriving_with_a_seller(319)
  game.shop.jar(:clay).price = 14
  expect says(game, "far more for Clay") and not says(game, "lower offers")
}
