import ./helpers {
  game_with_a_seller, give, make_editions_through, plain_game, plain_school, remake_child,
}
import ./shop { Premises, Sponsorship }
import ./shopkeepers { mind_the_shop }

test "every week's marbles and money are accounted for, and the skippers have none" {
  var game = Game(each(4..=5))
  for _ in 0..26 {
    mind_the_shop(edit game)
    before = game
    week = game.play_week()
    carried_off = week.leavers.sum(leaver => leaver.marbles)
    expect game.school.marbles.all.size == before.school.marbles.all.size - carried_off
    takings = week.morning.sales.sum(sale => Int(sale.cents))
    paid_out = week.morning.buybacks.sum(trade => Int(trade.cents))
    expect game.shop.till == before.shop.till + takings - paid_out - game.shop.premises.rent
    expect week.leavers.size == if game.week % 12 == 0 { 10 } else { 0 }
    for recess in week.recesses {
      for seat, pouch in recess.pouches {
        expect (recess.pastimes[seat] == :rope) == (pouch.total() == 0)
      }
    }
  }
}

test "the same week played twice comes out the same" {
  var first = Game(9), second = Game(9)
  expect first.play_week() == second.play_week() and first == second
}

test "three weeks in debt close the shop, but paying up starts the count again" {
  var game = Game(1)
  game.shop.till = -5000
  for _ in 0..2 { _ = game.play_week() }
  var rescued = copy game
  expect game.ending() is none
  _ = game.play_week()
  expect game.ending() == :in_debt
  rescued.shop.till = 100
  _ = rescued.play_week()
  expect rescued.weeks_in_debt == 0
}

test "a tournament that nobody can enter is refunded" {
  var game = plain_game()
  game.school.marbles.deliver(:clay, 1)
  game.shop.sponsor(game.school.marbles, Sponsorship { cup: :open, prize: :clay })
  week = game.play_week()

  // The only marble was the prize, so it wasn't for sale.
  expect week.tournament is none and week.morning.sales.is_empty()
  expect game.shop.till == 500 - 60 and game.shop.sponsorship is none
}

test "the ledger keeps the last ten years" {
  var game = plain_game()
  for _ in 0..130 { _ = game.play_week() }
  expect game.ledger.size == 121 and game.ledger[0].week == 10 and game.ledger[120].week == 130
}

// Nobody has a marble, there are none for sale, and everyone's keenness is 50.
fn idle_game(outlook: calendar.Outlook) -> Game {
  var game = plain_game()
  for edit child in game.school.children { child.cheer(-50) }
  while game.outlook() != outlook or calendar.is_before_summer(game.week) { game.week += 1 }

  game
}

test "each outlook does what it says" {
  (outlook, recesses, purse, least_zeal) = each(
    (calendar.Outlook.ordinary, 4, 18, 47),
    (calendar.Outlook.sunshine, 5, 18, 48),
    (calendar.Outlook.visitors, 4, 36, 47),
    (calendar.Outlook.rope_team, 4, 18, 38),
    (calendar.Outlook.newspaper, 4, 18, 53),
  )
  var game = idle_game(outlook)
  expect game.play_week().recesses.size == recesses
  expect game.school.children.all(child => child.purse == purse)
  expect game.school.children.map(child => child.zeal).min() == least_zeal
}

// What children who get 20¢ a week come to school with, if they have saved this much.
fn purses_after(outlook: calendar.Outlook, savings: [Size]) -> List<Int> {
  var game = idle_game(outlook)
  for seat, cents in savings {
    remake_child(edit game.school, seat, grade: 3, zeal: 0)
    game.school.children[seat].receive(cents)
  }

  _ = game.play_week()
  game.school.children[..savings.size].map(child => child.purse)
}

test "an allowance stops at the cap, and a purse that's over it stays as it is" {
  expect purses_after(:ordinary, [50, 70, 80, 125]) == [70, 80, 80, 125]
}

test "the grandparents give one more allowance in full, whatever the cap" {
  expect purses_after(:visitors, [50, 70, 80, 125]) == [90, 100, 100, 145]
}

test "whatever a child has saved, only a visit brings more than an ordinary week, by one allowance" (
  savings: u8,
  outlook: calendar.Outlook,
) {
  extra = purses_after(outlook, [savings])[0] - purses_after(:ordinary, [savings])[0]
  expect extra == if outlook == :visitors { 20 } else { 0 }
}

test "restocking counts the marbles that went into bags" {
  var game = idle_game(:ordinary)
  game.school.marbles.deliver(:clay, 36)
  game.shop.bags_a_week = 6
  game.shop.jar(:clay).is_kept_stocked = true
  expect game.play_week().restocking == 2 * 60
}

test "the ledger records the yard and the till as the next week begins" {
  var game = Game(1)
  _ = game.play_week()
  entry = game.ledger[1]
  expect entry.skippers == game.school.marbles.pouches().count(pouch => pouch.total() == 0)
  expect entry.players == game.school.pastimes().count(pastime => pastime == :marbles)
  expect entry.week == 1 and entry.till == game.shop.till and entry.rates[2] == 60
}

test "three weeks with fewer than eight playing end the craze, but an eighth starts the count again" {
  var game = plain_game()
  for seat in 0..7 { give(edit game.school, seat, :clay, 200) }
  for _ in 0..2 { _ = game.play_week() }
  var rescued = copy game
  expect game.ending() is none
  _ = game.play_week()
  expect game.ending() == :craze_over
  give(edit rescued.school, 7, :clay, 200)
  _ = rescued.play_week()
  expect rescued.quiet_weeks == 0
}

test "an empty till isn't a debt" {
  (till, weeks_in_debt) = each((60, 0), (59, 1))
  var game = idle_game(:ordinary)
  game.shop.till = till
  _ = game.play_week()
  expect game.weeks_in_debt == weeks_in_debt
}

test "buybacks leave the rent in the till" {
  (till, sold_back, till_after) = each((225, 2, 5), (220, 2, 0), (209, 0, 9), (500, 12, 180))
  var game = game_with_a_seller(till)
  expect game.play_week().morning.buybacks.size == sold_back
  expect game.shop.till == till_after and game.weeks_in_debt == 0
}

test "the rent that's kept back is that of the premises" {
  (premises, till, sold_back, till_after) = each(
    (Premises.emporium, 270, 2, 0),
    (Premises.emporium, 269, 1, 9),
    (Premises.counter, 70, 1, 0),
    (Premises.counter, 69, 0, 9),
  )
  var game = game_with_a_seller(till, premises: premises)
  expect game.play_week().morning.buybacks.size == sold_back and game.shop.till == till_after
}

fn have_seen_what_they_hold(school: School) -> Bool {
  school.marbles.all.all(marble => match marble.owner {
    :child(seat) => school.children[seat].seen.of(marble.kind) > 0
    :shop => true
  })
}

test "however a child comes by a marble, they have seen its kind from then on" (
  seed: u32,
  bag_kind: Kind,
  plan: Sponsorship,
) {
  var school = plain_school(), rng = random.new(seed)
  var shop = Shop { ..Shop.open(), bags_a_week: 8, bag_kind, sponsorship: plan }
  for kind in Kind.all[..wholesale_count] { school.marbles.deliver(kind, 13) }
  make_editions_through(edit school.marbles, :phoenix)
  pay_allowances(edit school, :visitors)
  _ = counter.open_up(edit school, edit shop, edit rng)
  expect have_seen_what_they_hold(school)
  _ = hold_recesses(edit school, 1, edit rng)
  expect have_seen_what_they_hold(school)
  expect tournament.hold(edit school, plan, 3, edit rng) is not none
  expect have_seen_what_they_hold(school)
}
