// The shop's own affairs: its till, its premises, and what the shopkeeper has decided.
import json { Json }
import ./kinds { Kind, Tally, edition_count, kind_count, wholesale_count }
import ./marbles { Register, only_delivered }

pub const max_price = 99
pub const max_bags = 8

// What a tournament's chalk and lemonade cost, in cents.
pub const tournament_fee = 75

// The rent is by the week, and the price is for moving in. Both are in cents.
pub table Premises | label: Str        | jar_count: Int | rent: Int | price: Int {
  counter          | "Corner Counter"  | 3              | 60        | 0
  shelves          | "Marble Shelves"  | 5              | 100       | 2000
  window           | "Bay Window"      | 7              | 150       | 4000
  parlor           | "Marble Parlor"   | 9              | 200       | 6000
  emporium         | "Marble Emporium" | 10             | 250       | 9000
}

pub fn Premises.next(self) -> Premises? { Premises.all.get(Int(self) + 1) }

pub fn Premises.kinds(self) -> List<Kind> { Kind.all.filter(kind => Int(kind) < @jar_count) }

pub type Price = Int where 1 <= it <= max_price
pub type Offer = Int where 0 <= it <= max_price
pub type BagCount = Int where 0 <= it <= max_bags

// The offer is what the shop pays to buy a marble back, and at 0 it buys none.
pub data Jar { price: Price, offer: Offer = 0, is_kept_stocked: Bool = false }

pub const edition_jar = Jar { price: 60 }

pub table Cup | label: Str {
  open        | "Open Cup"
  beginners   | "Beginners' Cup"
}

pub data Sponsorship { cup: Cup, prize: Kind, is_best_of_three: Bool = false }

pub type Jars = List<Jar> where it.size == kind_count

pub data Shop {
  // In cents. Only the rent can take it below nothing.
  till: Int,
  premises: Premises,
  jars: Jars,
  bags_a_week: BagCount = 0,
  bag_kind: Kind = :clay,
  // This week's tournament, which has been paid for.
  sponsorship: Sponsorship? = none,
}

pub Shop is Json {
  version = 2
  fn upgrade(take old: ShopV1) -> Shop {
    Shop {
      till: old.till,
      premises: old.premises,
      jars: old.jars + List.filled(edition_count, edition_jar),
      bags_a_week: old.bags_a_week,
      bag_kind: old.bag_kind,
      sponsorship: old.sponsorship,
    }
  }
}

type JarsV1 = List<Jar> where it.size == 10

// A shop as it was saved before there were editions.
data ShopV1 {
  till: Int,
  premises: Premises,
  jars: JarsV1,
  bags_a_week: BagCount = 0,
  bag_kind: Kind = :clay,
  sponsorship: Sponsorship? = none,
}

pub ShopV1 is Json

pub fn Shop.open() -> Shop {
  jars = List.filled_by(wholesale_count, at => Jar { price: Kind.all[at].cost * 3 })
  Shop { till: 500, premises: :counter, jars: jars + List.filled(edition_count, edition_jar) }
}

pub fn Shop.jar(self, kind: Kind) -> edit Jar { @jars[Int(kind)] }

// What buybacks may spend. It's below nothing if the till is short of this week's rent.
pub fn Shop.beyond_the_rent(self) -> Int { @till - @premises.rent }

// Whether the prize is at hand for any tournament that has been paid for.
pub fn Shop.has_its_prize(self, marbles: Register) -> Bool {
  plan = @sponsorship else return true
  marbles.all.any(marble => marble.owner == :shop and marble.kind == plan.prize)
}

// How many of this kind the shop has, apart from any prize.
pub spec fn Shop.for_sale(self, marbles: Register, kind: Kind) -> Int {
  marbles.held_of(:shop, kind) - Int(@sponsorship is some(plan) and plan.prize == kind)
}

// What's in the jars. A tournament's prize is kept under the counter.
pub fn Shop.stock(self, marbles: Register) -> Tally {
  claim every kind: Kind { result.of(kind) == @for_sale(marbles, kind) }

  var stock = marbles.tally(:shop)
  if @sponsorship is some(plan) { stock.set(plan.prize, stock.of(plan.prize) - 1) }

  stock
}

pub fn Shop.can_order(self, kind: Kind) -> Bool {
  Int(kind) < @premises.jar_count and kind.box_cost() <= @till
}

pub fn Shop.order_box(edit self, edit marbles: Register, kind: Kind) -> ignorable Bool {
  claim if result {
    @till == old @till - kind.cost * kind.box_size and @till >= 0
  }

  claim if result { marbles.all.size == old marbles.all.size + kind.box_size }
  claim only_delivered(old marbles, marbles, old @till - @till)
  claim if not result {
    identical(self, old self) and identical(marbles, old marbles)
  }

  if not @can_order(kind) { return false }
  @till -= kind.box_cost()
  marbles.deliver(kind, kind.box_size)
  true
}

// Tops up each jar that's kept stocked, until it has more than left it this week. Returns the cost.
pub fn Shop.restock(edit self, edit marbles: Register, outflow: Tally) -> Int {
  claim result == old @till - @till and @till >= min(0, old @till)
  claim identical(self, Shop { ..old self, till: @till })
  claim only_delivered(old marbles, marbles, result)

  till_before = @till
  for kind in @premises.kinds() {
    while @jar(kind).is_kept_stocked and @stock(marbles).of(kind) <= outflow.of(kind) {
      if not @order_box(edit marbles, kind) { break }
    }
  }

  till_before - @till
}

pub fn Shop.can_expand(self) -> Bool { @premises.next() is some(next) and next.price <= @till }

pub fn Shop.expand(edit self) -> ignorable Bool {
  claim if result { @till == old @till - @premises.price and @till >= 0 }
  claim if not result { identical(self, old self) }

  next = @premises.next() else return false
  if not @can_expand() { return false }
  @till -= next.price
  @premises = next
  true
}

pub fn Shop.can_sponsor(self, marbles: Register, prize: Kind) -> Bool {
  @sponsorship is none and tournament_fee <= @till and @stock(marbles).of(prize) > 0
}

pub fn Shop.sponsor(edit self, marbles: Register, plan: Sponsorship) {
  if not @can_sponsor(marbles, plan.prize) { return }
  @till -= tournament_fee
  @sponsorship = plan
}

// What calling off this week's tournament would bring back.
pub fn Shop.fee_paid(self) -> Int {
  if @sponsorship is none { 0 } else { tournament_fee }
}

pub fn Shop.call_off_tournament(edit self) {
  if @sponsorship.take() is not none { @till += tournament_fee }
}
