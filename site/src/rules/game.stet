// The whole game, and the order of things in a week.
import json { Json }
import random { Rng }
import ./accounts { pocket_money }
import ./calendar
import ./counter { Morning }
import ./craze { Leaver }
import ./editions { Edition, Standing, owners_needed }
import ./keeps { Bout, defeats_in, only_transfers }
import ./kinds { Kind, edition_count, wholesale_count }
import ./marbles { Seat, are_same_marbles, only_delivered }
import ./recess
import ./round { Round, bouts_in, swaps_in }
import ./school { School, grudges_stand }
import ./shop { Shop, edition_jar, tournament_fee }
import ./tournament { Tournament }

// The shop closes after this many weeks in a row in debt, or with too few children playing.
pub const weeks_of_grace = 3
pub const fewest_players = 8

// The ledger goes back ten years.
const weeks_in_ledger = 10 * calendar.weeks_a_year

// How things stood when a week began. The going rates are the wholesale kinds', in their order.
pub data Entry { week: Size, till: Int, players: Int, skippers: Int, rates: List<Int> }

pub type Ending = in_debt | craze_over

// What stands in the way of a commission.
pub type Obstacle = out_of_turn | premises | one_a_year | money

pub data Game {
  seed: Int,
  school: School,
  shop: Shop,
  week: Size = 0,
  weeks_since_cup: Int = tournament.weeks_to_rest,
  weeks_in_debt: Int = 0,
  quiet_weeks: Int = 0,
  ledger: List<Entry> = [],
  // The school year in which the latest edition was commissioned.
  edition_year: Int? = none,
  // How many each edition has had, in the editions' order.
  good_weeks: [Size; edition_count] = [0; edition_count],
}

pub Game is Json

// All that happened in a week. There are leavers only if summer followed it.
pub data Week {
  morning: Morning,
  recesses: List<Round>,
  tournament: Tournament?,
  leavers: List<Leaver> = [],
  // What it cost to top up the jars, in cents.
  restocking: Int = 0,
}

// A game, with the day or the cup in which it was played.
pub data DatedBout { occasion: Text, bout: Bout }

// Every game of the week, in the order that they were played.
pub fn Week.dated_bouts(self) -> List<DatedBout> {
  var dated = List<DatedBout>()
  for day, recess in @recesses {
    for bout in recess.bouts { dated.push(DatedBout { occasion: calendar.days[day], bout }) }
  }

  if @tournament is some(cup) {
    for round in cup.rounds() {
      for bout in round.bouts { dated.push(DatedBout { occasion: cup.plan.cup.label, bout }) }
    }
  }

  dated
}

pub fn Game.new(seed: Int) -> Game {
  var rng = random.new(seed)
  var game = Game { seed, school: School.open(edit rng), shop: Shop.open() }
  for kind in [Kind.clay, :cats_eye] { game.school.marbles.deliver(kind, kind.box_size) }
  game.write_ledger()
  game
}

pub fn Game.outlook(self) -> calendar.Outlook { calendar.outlook(@seed, @week) }

pub fn Game.has_every_rate(self) -> Bool {
  @ledger.all(entry => entry.rates.size == wholesale_count)
}

pub fn Game.ending(self) -> Ending? {
  claim (result is none) == (@quiet_weeks < 3 and @weeks_in_debt < 3)

  if @quiet_weeks >= weeks_of_grace { return :craze_over }
  if @weeks_in_debt >= weeks_of_grace { return :in_debt }
  none
}

// The kinds that the shop has jars for.
pub fn Game.kinds(self) -> List<Kind> {
  @shop.premises.kinds() + @school.marbles.editions().map(edition => edition.kind)
}

pub fn Game.obstacle_to(self, edition: Edition) -> Obstacle? {
  if @school.marbles.next_edition() != edition { return :out_of_turn }
  if Int(@shop.premises) < Int(edition.premises) { return :premises }
  if @edition_year == calendar.year_of(@week) { return :one_a_year }
  if @shop.till < edition.kind.box_cost() { return :money }
  none
}

pub fn Game.commission(edit self, edition: Edition) {
  if @obstacle_to(edition) is not none { return }
  @shop.till -= edition.kind.box_cost()
  @shop.jar(edition.kind) = edition_jar
  @school.marbles.make_edition(edition)
  @edition_year = calendar.year_of(@week)
}

pub fn Game.good_weeks_of(self, edition: Edition) -> Size { @good_weeks[Int(edition)] }

pub fn Game.standing(self, edition: Edition) -> Standing {
  // Moonstone needs two good weeks, and each edition after it needs one more.
  spec is_made = @school.marbles.has_made(edition)
  spec has_its_weeks = @good_weeks_of(edition) >= Int(edition) + 2
  claim (result == :classic) == (is_made and has_its_weeks)
  claim (result == :lost)
    == (is_made
      and not has_its_weeks
      and @school.marbles.all.count(it => it.kind == edition.kind) < 14)

  if not @school.marbles.has_made(edition) { return :uncommissioned }
  if @good_weeks_of(edition) >= edition.weeks_needed { return :classic }
  if edition.remaining(@school) < owners_needed { :lost } else { :hopeful }
}

pub fn Game.editions_at(self, standing: Standing) -> List<Edition> {
  Edition.all.filter(edition => @standing(edition) == standing)
}

// Those that have come to this standing since the earlier game.
pub fn Game.editions_newly_at(self, standing: Standing, earlier: Game) -> List<Edition> {
  @editions_at(standing).filter(edition => earlier.standing(edition) != standing)
}

pub fn Game.are_editions_settled(self) -> Bool {
  Edition.all.all(edition => @standing(edition) is :classic | :lost)
}

// The luck of each week comes from the seed, so reloading the page can't change it.
pub fn Game.play_week(edit self) -> Week {
  claim accounts.all_add_up(old self, self, result)
  claim counter.are_first_for_bags(result.morning.bags, old @school, old @shop)
  claim if (old self).has_every_rate() { @has_every_rate() }

  var rng = random.stream(@seed, @week)
  outlook = @outlook()
  pay_allowances(edit @school, outlook)
  morning = counter.open_up(edit @school, edit @shop, edit rng)
  recesses = hold_recesses(edit @school, outlook.recesses, edit rng)
  var week = Week { morning, recesses, tournament: @hold_tournament(edit rng) }
  prove every seat: Seat, rival: Seat {
    @school.children[seat].defeats[rival]
      == (old self).school.children[seat].defeats[rival]
        + defeats_in(accounts.bouts_of(week), seat, rival)
  }

  prove accounts.refusals_are_respected(old self, week)
  prove are_same_marbles(old @school.marbles, @school.marbles)

  craze.weekend(edit @school, outlook.zeal, edit rng)
  if calendar.is_before_summer(@week) { week.leavers = craze.summer(edit @school, edit rng) }
  prove accounts.pouches_add_up(old self, self, week)
  prove accounts.grudges_add_up(old self, self, week)

  @shop.till -= @shop.premises.rent
  week.restocking = @restock(week.morning)
  prove accounts.shop_is_the_only_source(old self, self, week)

  @count_good_weeks()
  @close_the_books()
  week
}

fn pay_allowances(edit school: School, outlook: calendar.Outlook) {
  claim identical(school.marbles, old school.marbles) and grudges_stand(old school, school)
  claim every seat: Seat {
    school.children[seat].losses == (old school).children[seat].losses
  }

  claim every seat: Seat {
    school.children[seat].purse == pocket_money((old school).children[seat], outlook)
  }

  for edit child in school.children { child.collect_allowance(gifts: outlook.gifts) }
}

fn hold_recesses(edit school: School, count: Int, edit rng: Rng) -> List<Round> {
  claim only_transfers(old school, school, bouts_in(result), swaps_in(result))

  var recesses = List<Round>()
  for _ in 0..count { recesses.push(recess.hold(edit school, edit rng)) }

  recesses
}

fn Game.hold_tournament(edit self, edit rng: Rng) -> Tournament? {
  claim if result is some(cup) {
    cup.explains(old @school, @school) and old @shop.sponsorship == cup.plan
  } else {
    identical(@school, old @school)
  }

  claim @shop.till
    == old @shop.till
      + if result is none and old @shop.sponsorship is not none { tournament_fee } else { 0 }
  claim identical(@shop, Shop { ..old @shop, till: @shop.till, sponsorship: none })
  claim identical(self, Game {
    ..old self,
    school: @school,
    shop: @shop,
    weeks_since_cup: @weeks_since_cup,
  })

  weeks_rested = @weeks_since_cup
  @weeks_since_cup += 1
  held = tournament.hold(edit @school, try @shop.sponsorship, weeks_rested, edit rng)
  if held is none {
    @shop.call_off_tournament()
  } else {
    @shop.sponsorship = none
    @weeks_since_cup = 1
  }

  held
}

fn Game.restock(edit self, morning: Morning) -> Int {
  claim only_delivered(old @school.marbles, @school.marbles, result)
  claim identical(@school.children, old @school.children)
  claim identical(@shop, Shop { ..old @shop, till: old @shop.till - result })
  claim identical(self, Game { ..old self, school: @school, shop: @shop })

  var outflow = morning.sold()
  outflow.add(@shop.bag_kind, morning.bags.size * counter.bag_size)
  @shop.restock(edit @school.marbles, outflow)
}

fn Game.count_good_weeks(edit self) {
  claim accounts.good_weeks_are_counted(old self, self)
  claim identical(self, Game { ..old self, good_weeks: @good_weeks })

  for at in 0..@school.marbles.editions_made {
    if Edition.all[at].has_good_week(@school) { @good_weeks[at] += 1 }
  }
}

fn Game.close_the_books(edit self) {
  claim if (old self).has_every_rate() { @has_every_rate() }
  claim identical(@school, old @school) and identical(@shop, old @shop) and @week == old @week + 1
  claim @weeks_in_debt == if @shop.till < 0 { old @weeks_in_debt + 1 } else { 0 }
  claim @quiet_weeks == if @school.seats_at(:marbles).size < 8 { old @quiet_weeks + 1 } else { 0 }

  is_quiet = @school.seats_at(:marbles).size < fewest_players
  @quiet_weeks = if is_quiet { @quiet_weeks + 1 } else { 0 }
  @weeks_in_debt = if @shop.till < 0 { @weeks_in_debt + 1 } else { 0 }
  @week += 1
  @write_ledger()
}

fn Game.write_ledger(edit self) {
  @ledger.push(Entry {
    week: @week,
    till: @shop.till,
    players: @school.seats_at(:marbles).size,
    skippers: @school.seats_at(:rope).size,
    rates: Kind.all[..wholesale_count].map(kind => @school.going_rate(kind)),
  })

  if @ledger.size > weeks_in_ledger + 1 { @ledger.remove(0) }
}
