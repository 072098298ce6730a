// The shopkeepers who play whole games for the tests.
import ./game { Game }
import ./shop { Sponsorship }

// A shopkeeper who keeps the jars filled, and asks a little under the going rate.
pub fn mind_the_jars(edit game: Game) {
  if game.shop.premises.next() is some(next) and game.shop.till > next.price + 400 {
    game.shop.expand()
  }

  for kind in game.shop.premises.kinds() {
    game.shop.jar(kind).price = max(kind.cost * 2 + 1, game.school.going_rate(kind) * 9 / 10)
    wanted = if kind == :clay { 40 } else { kind.box_size }
    while game.shop.stock(game.school.marbles).of(kind) < wanted and game.shop.can_order(kind) {
      game.shop.order_box(edit game.school.marbles, kind)
    }
  }
}

// A shopkeeper who also gives bags, buys back spares and sponsors tournaments.
pub fn mind_the_playground(edit game: Game) {
  game.shop.bags_a_week = 3
  kinds = game.shop.premises.kinds()
  for kind in kinds { game.shop.jar(kind).offer = max(2, kind.cost * 2 / 3) }
  prize = kinds.max_by(kind => game.school.going_rate(kind)) else return
  if game.weeks_since_cup >= 3 {
    game.shop.sponsor(game.school.marbles, Sponsorship { cup: :open, prize })
  }
}

// The careful shopkeeper does both, before each week.
pub fn mind_the_shop(edit game: Game) {
  mind_the_jars(edit game)
  mind_the_playground(edit game)
}

pub fn play_careful_week(edit game: Game) {
  mind_the_shop(edit game)
  _ = game.play_week()
}

pub fn play_carefully_until(edit game: Game, week: Int) {
  while game.week < week { play_careful_week(edit game) }
}
