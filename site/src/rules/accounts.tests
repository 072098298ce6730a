// Follows each week's record in a plain model of who holds what, and compares the two at every
// round. The claims about a week count whole pouches, and this follows each kind.
import ./counter { Morning }
import ./decision { Decision, carry_out }
import ./editions { Edition }
import ./keeps { Swap }
import ./kinds { Kind, Tally }
import ./round { Round }
import ./school { all_seats }
import ./shop { Cup, Premises, Sponsorship }
import ./shopkeepers { mind_the_jars, mind_the_playground, mind_the_shop }

data Model { shop: Tally, pouches: List<Tally> }

fn model_of(game: Game) -> Model {
  var model = Model { shop: Tally {}, pouches: List.filled(60, Tally {}) }
  for marble in game.school.marbles.all {
    match marble.owner {
      :shop => model.shop.add(marble.kind)
      :child(seat) => model.pouches[seat].add(marble.kind)
    }
  }

  model
}

fn remove(edit tally: Tally, kind: Kind, count: Int) {
  expect tally.of(kind) >= count
  tally.set(kind, tally.of(kind) - count)
}

fn Model.give(edit self, seat: Seat, kind: Kind, count: Size) {
  remove(edit @shop, kind, count)
  @pouches[seat].add(kind, count)
}

// The record doesn't say how the sales and the buybacks were interleaved, so a marble that was
// bought back may be sold again, and one that was sold may be bought back.
fn Model.follow_morning(edit self, morning: Morning, bag_kind: Kind) {
  for seat in morning.bags {
    expect @pouches[seat].total() == 0
    @give(seat, bag_kind, 6)
  }

  for trade in morning.buybacks { @shop.add(trade.kind) }
  for sale in morning.sales { @give(sale.seat, sale.kind, 1) }
  for trade in morning.buybacks {
    remove(edit @pouches[trade.seat], trade.kind, 1)
    expect @pouches[trade.seat].total() >= 10
  }
}

fn Model.follow_swap(edit self, deal: Swap) {
  remove(edit @pouches[deal.first], deal.first_gives, 1)
  remove(edit @pouches[deal.second], deal.second_gives, 1)
  @pouches[deal.first].add(deal.second_gives)
  @pouches[deal.second].add(deal.first_gives)
}

// The record doesn't name the kinds that were staked, so they're read from the loser's next pouch,
// or from the winner's if the loser has left the school by then.
fn Model.follow_bout(edit self, bout: Bout, next: [Tally], gone: [Seat]) {
  if gone.has(bout.winner) and gone.has(bout.loser) { return }
  (witness, sign) = if gone.has(bout.loser) { (bout.winner, 1) } else { (bout.loser, -1) }
  stake = Kind.all.map(kind => sign * (next[witness].of(kind) - @pouches[witness].of(kind)))
  expect stake.all(count => count >= 0) and stake.sum() == bout.marbles_won
  expect stake[Int(bout.prize)] > 0
  for kind in Kind.all {
    remove(edit @pouches[bout.loser], kind, stake[Int(kind)])
    @pouches[bout.winner].add(kind, stake[Int(kind)])
  }
}

fn Model.follow_round(edit self, round: Round, next: [Tally], gone: [Seat] = []) {
  expect round.pouches == @pouches
  for seat, pouch in @pouches {
    expect (round.pastimes[seat] == :rope) == (pouch.total() == 0)
  }

  busy = round.bouts.flat_map(bout => [bout.winner, bout.loser])
    + round.swaps.flat_map(deal => [deal.first, deal.second])
  expect Set.of(busy).size == busy.size
  for deal in round.swaps { @follow_swap(deal) }
  for bout in round.bouts { @follow_bout(bout, next, gone) }
}

fn Model.follow_play(edit self, week: Week, final_pouches: [Tally], gone: [Seat]) {
  rounds = week.recesses + if week.tournament is some(cup) { cup.bracket + cup.final } else { [] }
  for at in 1..rounds.size { @follow_round(rounds[at - 1], rounds[at].pouches) }

  last = rounds[rounds.size - 1]
  if week.tournament is some(cup) {
    @follow_round(last, cup.pouches)
    @give(cup.champion, cup.plan.prize, 1)
    expect cup.pouches == @pouches
  } else {
    @follow_round(last, final_pouches, gone)
  }
}

fn play_and_follow(edit game: Game) -> Week {
  before = game
  week = game.play_week()
  after = model_of(game)
  gone = all_seats().filter(seat => game.week % 12 == 0 and before.school.children[seat].grade == 6)

  var model = model_of(before)
  model.follow_morning(week.morning, before.shop.bag_kind)
  model.follow_play(week, after.pouches, gone)
  for seat in gone { model.pouches[seat] = Tally {} }
  expect after.pouches == model.pouches

  // Whatever else the shop now has came in whole boxes, for the jars that are kept stocked.
  for kind in Kind.all {
    delivered = after.shop.of(kind) - model.shop.of(kind)
    expect delivered == 0 or delivered > 0 and before.shop.jar(kind).is_kept_stocked
    expect delivered % kind.box_size == 0
  }

  // A tournament that was paid for has its prize, and so is held unless nobody can enter.
  if before.shop.sponsorship is not none and week.tournament is none {
    expect after.pouches.count(pouch => pouch.total() > 0) < 2
  }

  week
}

test "two busy years agree with the model, and have some of everything" {
  set_time_limit(120s)
  var game = Game(each(6, 7)), weeks = List<Week>()
  game.shop.jar(:clay).is_kept_stocked = true
  for _ in 0..25 {
    mind_the_shop(edit game)
    if game.week % 2 == 0 and edit game.shop.sponsorship is some(plan) { plan.cup = :beginners }
    weeks.push(play_and_follow(edit game))
  }

  expect weeks.any(week => not week.morning.buybacks.is_empty())
  expect weeks.any(week => not week.morning.bags.is_empty())
  expect weeks.any(week => week.recesses.any(recess => not recess.swaps.is_empty()))
  expect weeks.any(week => week.recesses.any(recess => not recess.refusals.is_empty()))
  expect weeks.any(week => week.restocking > 0)
  for cup in Cup.all { expect weeks.any(week => week.tournament?.plan.cup == cup) }
}

test "a year of best-of-three finals agrees with the model, and has some of every length" {
  set_time_limit(120s)
  var game = Game(each(6, 7)), lengths = Set<Int>()
  for week in 0..12 {
    mind_the_jars(edit game)
    plan = Sponsorship { cup: Cup.all[week % 2], prize: :clay, is_best_of_three: true }
    carry_out(edit game, :sponsor(plan))
    mind_the_playground(edit game)
    if play_and_follow(edit game).tournament is some(cup) { lengths.add(cup.final.size) }
  }

  expect lengths.size == 3 and [1, 2, 3].all(length => lengths.has(length))
}

// Takes each edition as it falls due, offers for it and gives it as a prize.
fn mind_the_editions(edit game: Game) {
  for edition in Edition.all { carry_out(edit game, :commission(edition)) }
  for edition in game.school.marbles.editions() {
    rate = game.school.going_rate(edition.kind)
    carry_out(edit game, :set_price(edition.kind, min(55, rate)))
    carry_out(edit game, :set_offer(edition.kind, rate * 3 / 4))
    if game.weeks_since_cup >= 3 {
      carry_out(edit game, :sponsor(Sponsorship { cup: :open, prize: edition.kind }))
    }
  }
}

test "ten years with all six editions agree with the model, and with a plain count of good weeks" {
  set_time_limit(120s)
  var game = Game(each(6, 7)), good_weeks = [0; 6]
  for _ in 0..120 {
    mind_the_jars(edit game)
    mind_the_editions(edit game)
    mind_the_playground(edit game)
    _ = play_and_follow(edit game)
    (marbles, pouches) = (game.school.marbles, model_of(game).pouches)
    for at, edition in marbles.editions() {
      here = marbles.all.filter(it => it.kind == edition.kind).filter_map(it => it.number)
      gone = marbles.gone.filter(it => it.kind == edition.kind).map(it => it.number)
      expect (here + gone).size == 24 and Set.of(here + gone).size == 24
      owners = pouches.count(pouch => pouch.of(edition.kind) > 0)
      if owners >= 14 and game.school.going_rate(edition.kind) >= 35 { good_weeks[at] += 1 }
      is_classic = good_weeks[at] >= at + 2
      expect (game.standing(edition) == :classic) == is_classic
      expect (game.standing(edition) == :lost) == (not is_classic and here.size < 14)
    }
  }

  expect game.school.marbles.editions_made == 6 and not game.school.marbles.gone.is_empty()
  expect not game.editions_at(:classic).is_empty()
}

type Plans = List<List<Decision>> where it.size <= 4

// It begins near a summer, with something in every jar that the premises have.
test "whatever the shopkeeper decides, each week agrees with the model" (
  seed: u32,
  premises: Premises,
  till: i16,
  plans: Plans,
) {
  set_time_limit(120s)
  var game = Game { ..Game(seed), week: 9 + Int(seed) % 3 }
  game.shop.premises = premises
  game.shop.till = till
  for kind in premises.kinds() { game.school.marbles.deliver(kind, 7) }
  for plan in plans {
    for decision in plan { carry_out(edit game, decision) }
    _ = play_and_follow(edit game)
  }
}
