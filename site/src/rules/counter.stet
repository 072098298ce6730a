// What passes over the counter before school: sales, buybacks and beginner bags.
import random { Rng }
import ./child { Child }
import ./kinds { Kind, Tally }
import ./marbles { Seat }
import ./school { School, all_seats }
import ./shop { Shop }

pub const bag_size = 6

// A child never sells so many that they have fewer than this left.
pub const marbles_kept = 10

const most_bought = 4
const most_sold_back = 12

// A child who isn't playing only comes in if they're at least this keen.
const zeal_to_take_it_up = 35

pub data Trade { seat: Seat, kind: Kind, cents: Size }

pub data Morning { sales: List<Trade> = [], buybacks: List<Trade> = [], bags: List<Seat> = [] }

pub fn Morning.sold(self) -> Tally {
  var sold = Tally {}
  for sale in @sales { sold.add(sale.kind) }

  sold
}

pub fn Morning.takings(self) -> Int { @sales.sum(sale => Int(sale.cents)) }

// The bags are filled first, so that the shoppers can't empty their jar.
pub fn open_up(edit school: School, edit shop: Shop, edit rng: Rng) -> Morning {
  claim shop.till == old shop.till + cents_in(result.sales) - cents_in(result.buybacks)

  pastimes = school.pastimes()
  var morning = Morning { bags: give_bags(edit school, shop) }, queue = all_seats()
  rng.shuffle(edit queue)
  for seat in queue {
    zeal = school.children[seat].zeal
    is_interested = pastimes[seat] == :marbles or zeal >= zeal_to_take_it_up
    if is_interested and rng.below(100) < 30 + zeal {
      morning.sales.append(serve(edit school, edit shop, seat))
    }

    morning.buybacks.append(buy_back(edit school, edit shop, seat))
  }

  morning
}

spec fn cents_in(trades: [Trade]) -> Int { trades.sum(trade => Int(trade.cents)) }

// The child buys the best bargain that they can afford, and then looks again.
pub fn serve(edit school: School, edit shop: Shop, seat: Seat) -> List<Trade> {
  claim cents_in(result) <= old school.children[seat].purse
  claim school.children[seat].purse == old school.children[seat].purse - cents_in(result)
  claim shop.till == old shop.till + cents_in(result)

  var sales = List<Trade>(), stock = shop.stock(school.marbles)
  for _ in 0..most_bought {
    invariant school.children[seat].purse == old school.children[seat].purse - cents_in(sales)

    kind = best_bargain(school.children[seat], shop, stock) else break
    sales.push(sell(edit school, edit shop, seat, kind) else break)
    stock.set(kind, stock.of(kind) - 1)
  }

  sales
}

fn best_bargain(child: Child, shop: Shop, stock: Tally) -> Kind? {
  stock.kinds()
    .filter(kind => would_buy(child, kind, shop.jar(kind).price))
    .max_by(kind => child.worth_of(kind) - shop.jar(kind).price)
}

fn would_buy(child: Child, kind: Kind, price: Int) -> Bool {
  price <= child.purse and price <= child.worth_of(kind)
}

fn sell(edit school: School, edit shop: Shop, seat: Seat, kind: Kind) -> Trade? {
  claim if result is some(sale) {
    sale.cents == old shop.jar(kind).price
      and sale.cents <= old school.children[seat].worth_of(kind)
  }

  price = shop.jar(kind).price
  if not would_buy(school.children[seat], kind, price) { return none }
  school.marbles.hand_over(try school.marbles.find(:shop, kind), :child(seat))
  school.children[seat].pay(price)
  school.children[seat].enjoy_getting(kind)
  shop.till += price
  Trade { seat, kind, cents: price }
}

// The kinds that the child would sell, one entry for each marble, if the shop could pay for them.
fn spares(child: Child, pouch: Tally, shop: Shop) -> List<Kind> {
  var spares = List<Kind>()
  for kind in pouch.kinds() {
    if shop.jar(kind).offer >= child.worth_of(kind) { spares.grow_by(pouch.of(kind), kind) }
  }

  spares.sort_by(kind => child.worth_of(kind) - shop.jar(kind).offer)
  spares.truncate((pouch.total() - marbles_kept).clamp(0, most_sold_back))
  spares
}

// The least that anyone with marbles to spare would take for one of this kind.
pub fn lowest_ask(school: School, kind: Kind) -> Int? {
  pouches = school.marbles.pouches()
  all_seats()
    .filter(seat => pouches[seat].of(kind) > 0 and pouches[seat].total() > marbles_kept)
    .map(seat => school.children[seat].worth_of(kind))
    .min()
}

// What the children would sell back if they came in now.
pub fn spares_on_offer(school: School, shop: Shop) -> Tally {
  var on_offer = Tally {}
  for seat, pouch in school.marbles.pouches() {
    for kind in spares(school.children[seat], pouch, shop) { on_offer.add(kind) }
  }

  on_offer
}

pub fn buy_back(edit school: School, edit shop: Shop, seat: Seat) -> List<Trade> {
  claim school.children[seat].purse == old school.children[seat].purse + cents_in(result)
  claim shop.till == old shop.till - cents_in(result)
  claim result.is_empty() or shop.till >= 0

  var buybacks = List<Trade>()
  for kind in spares(school.children[seat], school.pouch(seat), shop) {
    invariant school.children[seat].purse == old school.children[seat].purse + cents_in(buybacks)

    offer = shop.jar(kind).offer
    if offer > shop.till { continue }
    at = school.marbles.find(:child(seat), kind) else panic("a spare is in the pouch")
    school.marbles.hand_over(at, :shop)
    school.children[seat].receive(offer)
    school.children[seat].cheer(1)
    shop.till -= offer
    buybacks.push(Trade { seat, kind, cents: offer })
  }

  buybacks
}

// The children who will get a bag. They have no marbles, and the youngest come first.
pub fn bag_takers(school: School, shop: Shop) -> List<Seat> {
  var skippers = school.seats_at(:rope)
  skippers.sort_by(seat => (school.children[seat].grade, school.children[seat].losses))
  skippers.truncate(min(shop.bags_a_week, shop.stock(school.marbles).of(shop.bag_kind) / bag_size))
  skippers
}

fn give_bags(edit school: School, shop: Shop) -> List<Seat> {
  takers = bag_takers(school, shop)
  for seat in takers {
    for _ in 0..bag_size {
      at = school.marbles.find(:shop, shop.bag_kind) else panic("the bags were counted out")
      school.marbles.hand_over(at, :child(seat))
    }

    school.children[seat].cheer(55)
  }

  takers
}
