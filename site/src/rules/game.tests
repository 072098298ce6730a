import ./balance { mind_the_jars, mind_the_playground }
import ./helpers { plain_school }
import ./shop { Sponsorship }

test "every week's marbles and money are accounted for, and the skippers have none" {
  var game = Game(each(4..=5))
  for _ in 0..26 {
    mind_the_jars(edit game)
    mind_the_playground(edit game)
    before = game
    week = game.play_week()
    carried_off = week.leavers.sum(leaver => leaver.marbles)
    expect game.school.marbles.all.size == before.school.marbles.all.size - carried_off
    takings = week.morning.sales.sum(sale => Int(sale.cents))
    paid_out = week.morning.buybacks.sum(trade => Int(trade.cents))
    expect game.shop.till == before.shop.till + takings - paid_out - game.shop.premises.rent
    expect week.leavers.size == if game.week % 12 == 0 { 10 } else { 0 }
    for recess in week.recesses {
      for seat, pouch in recess.pouches {
        expect (recess.pastimes[seat] == :rope) == (pouch.total() == 0)
      }
    }
  }
}

test "the same week played twice comes out the same" {
  var first = Game(9), second = Game(9)
  expect first.play_week() == second.play_week() and first == second
}

test "three weeks in debt close the shop, but paying up starts the count again" {
  var game = Game(1)
  game.shop.till = -5000
  for _ in 0..2 { _ = game.play_week() }
  var rescued = copy game
  expect game.ending() is none
  _ = game.play_week()
  expect game.ending() == :in_debt
  rescued.shop.till = 100
  _ = rescued.play_week()
  expect rescued.weeks_in_debt == 0
}

test "a tournament that nobody can enter is refunded" {
  var game = Game { ..Game(1), school: plain_school() }
  game.school.marbles.deliver(:clay, 1)
  game.shop.sponsor(game.school.marbles, Sponsorship { cup: :open, prize: :clay })
  week = game.play_week()

  // The only marble was the prize, so it wasn't for sale.
  expect week.tournament is none and week.morning.sales.is_empty()
  expect game.shop.till == 500 - 60 and game.shop.sponsorship is none
}

test "the ledger keeps the last ten years" {
  var game = Game { ..Game(1), school: plain_school() }
  for _ in 0..130 { _ = game.play_week() }
  expect game.ledger.size == 121 and game.ledger[0].week == 10 and game.ledger[120].week == 130
}
