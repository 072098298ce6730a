// What passes over the counter before school: sales, buybacks and beginner bags.
import random { Rng }
import ./child { Child }
import ./kinds { Kind, Tally }
import ./marbles { Register, Seat, are_same_marbles, only_passed, passed }
import ./school { School, all_seats, grudges_stand }
import ./shop { Offer, Shop, max_price }

pub const bag_size = 6

// A child never sells so many that they have fewer than this left.
pub const marbles_kept = 10

const most_bought = 4
const most_sold_back = 12

// A child who isn't playing only comes in if they're at least this keen.
const zeal_to_take_it_up = 35

pub data Trade { seat: Seat, kind: Kind, cents: Size }

pub data Morning { sales: List<Trade> = [], buybacks: List<Trade> = [], bags: List<Seat> = [] }

pub fn Morning.sold(self) -> Tally {
  var sold = Tally {}
  for sale in @sales { sold.add(sale.kind) }

  sold
}

pub fn Morning.takings(self) -> Int { @sales.sum(sale => Int(sale.cents)) }

// What the morning put into this child's purse, less what it took out.
pub spec fn Morning.cents_gained(self, seat: Seat) -> Int {
  cents_with(@buybacks, seat) - cents_with(@sales, seat)
}

// What the morning put into this child's pouch, less what it took out.
pub spec fn Morning.marbles_gained(self, seat: Seat) -> Int {
  trades_with(@sales, seat) - trades_with(@buybacks, seat) + bag_size * @bags.count_of(seat)
}

// The same, for one kind.
spec fn Morning.gained_of(self, seat: Seat, kind: Kind, bag_kind: Kind) -> Int {
  trades_of(@sales, seat, kind)
    - trades_of(@buybacks, seat, kind)
    + if kind == bag_kind { bag_size * @bags.count_of(seat) } else { 0 }
}

pub spec fn cents_in(trades: [Trade]) -> Int { trades.sum(trade => Int(trade.cents)) }

pub spec fn cents_with(trades: [Trade], seat: Seat) -> Int {
  trades.sum(trade => if trade.seat == seat { Int(trade.cents) } else { 0 })
}

spec fn trades_with(trades: [Trade], seat: Seat) -> Int {
  trades.count(trade => trade.seat == seat)
}

spec fn trades_of(trades: [Trade], seat: Seat, kind: Kind) -> Int {
  trades.count(trade => trade.seat == seat and trade.kind == kind)
}

// Whether each child's purse and pouch have changed by just what the morning's record says, with no
// marble made or lost, and no grudge changed, and whether they've seen each marble that they
// gained.
pub spec fn Morning.explains(self, before: School, after: School, bag_kind: Kind) -> Bool {
  are_same_marbles(before.marbles, after.marbles)
    and grudges_stand(before, after)
    and (every seat: Seat {
      after.children[seat].purse == before.children[seat].purse + @cents_gained(seat)
    })
    and (every seat: Seat {
      after.marbles.held_by(:child(seat))
        == before.marbles.held_by(:child(seat)) + @marbles_gained(seat)
    })
    and (every seat: Seat, kind: Kind {
      after.children[seat].seen.of(kind)
        >= before.children[seat].seen.of(kind) + @gained_of(seat, kind, bag_kind)
    })
    and every seat: Seat, kind: Kind {
      after.marbles.held_of(:child(seat), kind)
        == before.marbles.held_of(:child(seat), kind) + @gained_of(seat, kind, bag_kind)
    }
}

// The bags are filled first, so that the shoppers can't empty their jar.
pub fn open_up(edit school: School, edit shop: Shop, edit rng: Rng) -> Morning {
  claim shop.till == old shop.till + cents_in(result.sales) - cents_in(result.buybacks)
  claim identical(shop, Shop { ..old shop, till: shop.till })
  claim result.explains(old school, school, shop.bag_kind)
  claim are_first_for_bags(result.bags, old school, old shop)
  claim every sale in result.sales { sale.cents == shop.jar(sale.kind).price }
  claim every trade in result.buybacks { trade.cents == shop.jar(trade.kind).offer }
  claim result.buybacks.is_empty() or shop.till >= shop.premises.rent

  // A tournament's prize is neither sold nor put in a bag.
  claim if (old shop).has_its_prize(old school.marbles) { shop.has_its_prize(school.marbles) }

  // No child spends more than they came to school with.
  claim every seat: Seat {
    cents_with(result.sales, seat) <= old school.children[seat].purse
  }

  pastimes = school.pastimes()
  var morning = Morning { bags: give_bags(edit school, shop) }, queue = all_seats()
  rng.shuffle(edit queue)
  prove queue.all_distinct(seat => seat)
  for at, seat in queue {
    invariant morning.explains(old school, school, shop.bag_kind)

    // Each child comes in once, so those who are still in the queue have their own money.
    invariant every later in at..queue.size {
      cents_with(morning.sales, queue[later]) == 0
        and cents_with(morning.buybacks, queue[later]) == 0
    }

    invariant every other: Seat {
      cents_with(morning.sales, other) <= old school.children[other].purse
    }

    zeal = school.children[seat].zeal
    is_interested = pastimes[seat] == :marbles or zeal >= zeal_to_take_it_up
    if is_interested and rng.below(100) < 30 + zeal {
      morning.sales.append(serve(edit school, edit shop, seat))
    }

    morning.buybacks.append(buy_back(edit school, edit shop, seat))
  }

  morning
}

// The child buys the best bargain that they can afford, and then looks again.
pub fn serve(edit school: School, edit shop: Shop, seat: Seat) -> List<Trade> {
  claim cents_in(result) <= old school.children[seat].purse
  claim school.children[seat].purse == old school.children[seat].purse - cents_in(result)
  claim every other: Seat {
    cents_with(result, other) == if other == seat { cents_in(result) } else { 0 }
  }

  claim shop.till == old shop.till + cents_in(result)
  claim identical(shop, Shop { ..old shop, till: shop.till })
  claim every sale in result {
    sale.seat == seat and sale.cents == shop.jar(sale.kind).price
  }

  claim every sale in result {
    sale.cents <= (old school).children[seat].worth_of(sale.kind)
  }

  claim if (old shop).has_its_prize(old school.marbles) { shop.has_its_prize(school.marbles) }
  claim only_passed(old school.marbles, school.marbles, :shop, :child(seat))
  claim Morning { sales: result }.explains(old school, school, shop.bag_kind)

  var sales = List<Trade>(), stock = shop.stock(school.marbles)
  for _ in 0..most_bought {
    invariant school.children[seat].purse == old school.children[seat].purse - cents_in(sales)
    invariant Morning { sales }.explains(old school, school, shop.bag_kind)
    invariant every kind: Kind { stock.of(kind) == shop.for_sale(school.marbles, kind) }
    invariant every kind: Kind {
      school.children[seat].worth_of(kind) <= (old school).children[seat].worth_of(kind)
    }

    invariant every sale in sales {
      sale.cents <= (old school).children[seat].worth_of(sale.kind)
    }

    kind = best_bargain(school.children[seat], shop, stock) else break
    sales.push(sell(edit school, edit shop, seat, kind) else break)
    stock.set(kind, stock.of(kind) - 1)
  }

  sales
}

fn best_bargain(child: Child, shop: Shop, stock: Tally) -> Kind? {
  stock.kinds()
    .filter(kind => would_buy(child, kind, shop.jar(kind).price))
    .max_by(kind => child.worth_of(kind) - shop.jar(kind).price)
}

fn would_buy(child: Child, kind: Kind, price: Int) -> Bool {
  price <= child.purse and price <= child.worth_of(kind)
}

fn sell(edit school: School, edit shop: Shop, seat: Seat, kind: Kind) -> Trade? {
  claim if result is some(sale) {
    sale.cents == old shop.jar(kind).price
      and sale.cents <= old school.children[seat].worth_of(kind)
  }

  claim if result is some(sale) {
    (sale.seat, sale.kind) == (seat, kind)
      and passed(old school.marbles, school.marbles, 1, kind, :shop, :child(seat))
  }

  claim if result is not none {
    every child: Seat, other: Kind {
      school.children[child].seen.of(other)
        >= (old school).children[child].seen.of(other) + Int(child == seat and other == kind)
    }
  }

  claim if result is none { identical(school, old school) and identical(shop, old shop) }
  claim every other: Kind {
    school.children[seat].worth_of(other) <= (old school).children[seat].worth_of(other)
  }

  price = shop.jar(kind).price
  if not would_buy(school.children[seat], kind, price) { return none }
  at = school.marbles.find(:shop, kind) else panic("a bargain is in stock")
  school.marbles.hand_over(at, :child(seat))
  school.children[seat].pay(price)
  school.children[seat].enjoy_getting(kind)
  shop.till += price
  Trade { seat, kind, cents: price }
}

// The kinds that the child would sell, one entry for each marble, if the shop could pay for them.
fn spares(child: Child, pouch: Tally, shop: Shop) -> List<Kind> {
  claim every kind in result { shop.jar(kind).offer >= child.worth_of(kind) }

  var spares = List<Kind>()
  for kind in pouch.kinds() {
    if shop.jar(kind).offer >= child.worth_of(kind) { spares.grow_by(pouch.of(kind), kind) }
  }

  spares.sort_by(kind => child.worth_of(kind) - shop.jar(kind).offer)
  spares.truncate((pouch.total() - marbles_kept).clamp(0, most_sold_back))
  spares
}

// The least offer that would bring in one of this kind. A child sells only so many, and first those
// that pay best, so it depends on the other offers too.
pub fn lowest_ask(school: School, shop: Shop, kind: Kind) -> Offer? {
  offers = List.filled_by(max_price, at => Offer(at + 1))
  var trial = copy shop
  offers.get(offers.partition_point(offer => {
    trial.jar(kind).offer = offer
    spares_on_offer(school, trial).of(kind) == 0
  }))
}

// What the children would sell back if they came in now.
pub fn spares_on_offer(school: School, shop: Shop) -> Tally {
  var on_offer = Tally {}
  for seat, pouch in school.marbles.pouches() {
    for kind in spares(school.children[seat], pouch, shop) { on_offer.add(kind) }
  }

  on_offer
}

pub fn buy_back(edit school: School, edit shop: Shop, seat: Seat) -> List<Trade> {
  claim school.children[seat].purse == old school.children[seat].purse + cents_in(result)
  claim shop.till == old shop.till - cents_in(result)
  claim identical(shop, Shop { ..old shop, till: shop.till })
  claim result.is_empty() or shop.till >= shop.premises.rent
  claim every trade in result {
    trade.seat == seat and trade.cents == shop.jar(trade.kind).offer
  }

  claim only_passed(old school.marbles, school.marbles, :child(seat), :shop)
  claim Morning { buybacks: result }.explains(old school, school, shop.bag_kind)

  // No child sells a marble for less than they think it's worth.
  claim every trade in result {
    trade.cents >= (old school).children[seat].worth_of(trade.kind)
  }

  var buybacks = List<Trade>()
  for kind in spares(school.children[seat], school.pouch(seat), shop) {
    invariant school.children[seat].purse == old school.children[seat].purse + cents_in(buybacks)
    invariant Morning { buybacks }.explains(old school, school, shop.bag_kind)

    offer = shop.jar(kind).offer
    if offer > shop.beyond_the_rent() { continue }
    at = school.marbles.find(:child(seat), kind) else panic("a spare is in the pouch")
    school.marbles.hand_over(at, :shop)
    school.children[seat].receive(offer)
    school.children[seat].cheer(1)
    shop.till -= offer
    buybacks.push(Trade { seat, kind, cents: offer })
  }

  buybacks
}

// Whether these children have no marbles, and any other who has none is passed over only because
// the bags have run out, and for nobody in a higher grade, or in theirs with more losses.
pub spec fn are_first_for_bags(takers: [Seat], school: School, shop: Shop) -> Bool {
  bags = min(shop.bags_a_week, shop.for_sale(school.marbles, shop.bag_kind) / 6)
  takers.size <= bags and every seat: Seat {
    has_none = school.marbles.held_by(:child(seat)) == 0
    if takers.has(seat) {
      has_none and takers.count_of(seat) == 1
    } else if has_none {
      takers.size == bags and every taker in takers {
        (served, waiting) = (school.children[taker], school.children[seat])
        served.grade < waiting.grade
          or served.grade == waiting.grade and served.losses <= waiting.losses
      }
    }
  }
}

// The children who will get a bag.
pub fn bag_takers(school: School, shop: Shop) -> List<Seat> {
  claim are_first_for_bags(result, school, shop)
  claim result.size * bag_size <= shop.for_sale(school.marbles, shop.bag_kind)

  var skippers = school.seats_at(:rope)
  skippers.sort_by(seat => (school.children[seat].grade, school.children[seat].losses))
  skippers.truncate(min(shop.bags_a_week, shop.stock(school.marbles).of(shop.bag_kind) / bag_size))
  skippers
}

fn give_bags(edit school: School, shop: Shop) -> List<Seat> {
  claim Morning { bags: result }.explains(old school, school, shop.bag_kind)
  claim are_first_for_bags(result, old school, shop)
  claim if shop.has_its_prize(old school.marbles) { shop.has_its_prize(school.marbles) }

  takers = bag_takers(school, shop)
  for done, seat in takers {
    invariant Morning { bags: takers[..done] }.explains(old school, school, shop.bag_kind)
    invariant every kind: Kind {
      school.marbles.held_of(:shop, kind)
        == (old school).marbles.held_of(:shop, kind)
          - if kind == shop.bag_kind { done * bag_size } else { 0 }
    }

    give_bag(edit school.marbles, seat, shop.bag_kind)
    school.children[seat].see(shop.bag_kind, bag_size)
    school.children[seat].cheer(55)
  }

  takers
}

fn give_bag(edit marbles: Register, seat: Seat, kind: Kind) {
  claim passed(old marbles, marbles, bag_size, kind, :shop, :child(seat))

  for given in 0..bag_size {
    invariant passed(old marbles, marbles, given, kind, :shop, :child(seat))

    at = marbles.find(:shop, kind) else panic("the bags were counted out")
    marbles.hand_over(at, :child(seat))
  }
}
