import ./helpers { give, plain_school, remake_child }
import ./shop { Sponsorship }

fn stocked_school() -> School {
  var school = plain_school()
  school.marbles.deliver(:clay, 20)
  school.marbles.deliver(:peppermint, 1)
  school
}

fn priced_shop() -> Shop {
  var shop = Shop { ..Shop.open(), till: 100 }
  shop.jar(:clay).price = 6
  shop.jar(:peppermint).price = 24
  shop
}

test "a child buys the best bargain first, and stops when their money runs out" {
  var school = stocked_school(), shop = priced_shop()
  school.children[0].see(:clay, 48)
  school.children[0].receive(41)
  sales = serve(edit school, edit shop, 0)
  expect sales.map(sale => sale.kind) == [Kind.peppermint, :clay, :clay]
  expect school.children[0].purse == 5 and shop.till == 136 and school.pouch(0).total() == 3
  expect school.pouch(0).of(:peppermint) == 1 and school.pouch(0).of(:clay) == 2
  expect school.marbles.tally(:shop).kinds() == [Kind.clay]
}

test "a rich child won't pay more than a marble is worth to them" {
  var school = stocked_school(), shop = priced_shop()
  school.children[0].see(:clay, 108)
  school.children[0].see(:peppermint, 19)
  school.children[0].receive(500)

  // The Peppermint is worth 23. The first Clay is worth 6, and having it makes the next worth 5.
  expect serve(edit school, edit shop, 0) == [Trade { seat: 0, kind: :clay, cents: 6 }]
}

test "a hoarder sells spares at the shop's offer, and keeps ten marbles" {
  var school = plain_school(), shop = priced_shop()
  give(edit school, 0, :clay, 14)
  give(edit school, 0, :galaxy, 1)
  school.children[0].see(:clay, 228)
  shop.jar(:clay).offer = 2
  expect buy_back(edit school, edit shop, 0).is_empty()
  shop.jar(:clay).offer = 3
  expect buy_back(edit school, edit shop, 0).size == 5
  expect shop.till == 85 and school.children[0].purse == 15
  expect school.marbles.tally(:shop).of(:clay) == 5 and school.pouch(0).of(:galaxy) == 1
}

test "buybacks stop when the till can't pay and still hold the rent" {
  var school = plain_school(), shop = Shop { ..priced_shop(), till: 160 }
  give(edit school, 0, :clay, 40)
  school.children[0].see(:clay, 228)
  shop.jar(:clay).offer = 30
  expect buy_back(edit school, edit shop, 0).size == 3 and shop.till == 70
}

test "a marble that would cut into the rent is passed over, and a cheaper one is still bought" {
  var school = plain_school(), shop = priced_shop()
  for (kind, offer) in [(Kind.cats_eye, 30), (Kind.clay, 4)] {
    give(edit school, 0, kind, 8)
    school.children[0].see(kind, 228)
    shop.jar(kind).offer = offer
  }

  give(edit school, 0, :galaxy, 10)
  expect buy_back(edit school, edit shop, 0).map(it => it.kind) == [Kind.cats_eye, :clay, :clay]
  expect shop.till == 62
}

test "bags go to the youngest who have no marbles, while the jar lasts" {
  var school = stocked_school(), shop = Shop { ..priced_shop(), bags_a_week: 8 }
  remake_child(edit school, 50, name: "Tiny", grade: 1, zeal: 0)
  give(edit school, 0, :clay, 1)
  expect give_bags(edit school, shop) == [50, 1, 2]
  expect school.pouch(50).of(:clay) == 6 and school.marbles.tally(:shop).of(:clay) == 2
  expect school.pastimes()[50] == :marbles
}

test "bags go to the lowest grade first, and within a grade to the fewest losses" {
  (first, second, third) = each((Seat(40), Seat(41), Seat(42)), (Seat(42), Seat(41), Seat(40)))
  var school = plain_school(), shop = Shop { ..priced_shop(), bags_a_week: 2 }, rng = random.new(1)
  school.marbles.deliver(:clay, 12)
  for seat in all_seats().filter(seat => seat < 40 or seat > 42) {
    give(edit school, seat, :clay, 1)
  }

  for (seat, grade, losses) in [(first, 4, 95), (second, 5, 4), (third, 5, 9)] {
    remake_child(edit school, seat, grade: grade, zeal: 0)

    // No rival can beat them more than three times.
    for lost in 0..losses { school.children[seat].note_defeat(lost / 3) }
  }

  expect open_up(edit school, edit shop, edit rng).bags == [first, second]
  expect [first, second, third].map(seat => school.pouch(seat).total()) == [6, 6, 0]
}

test "a child who has just been given six of a kind doesn't pay for it as one they've never seen" {
  var school = plain_school(), rng = random.new(1)
  var shop = Shop { ..priced_shop(), bags_a_week: 1, bag_kind: :peppermint }
  school.marbles.deliver(:peppermint, 10)
  school.children[0].receive(60)
  shop.jar(:peppermint).price = 60
  morning = open_up(edit school, edit shop, edit rng)
  expect morning.bags == [0] and morning.sales.is_empty()
  expect school.children[0].worth_of(:peppermint) == 40
}

test "a child who has given up doesn't come in" {
  var school = stocked_school(), shop = priced_shop(), rng = random.new(1)
  for edit child in school.children {
    child.receive(6)
    child.cheer(-66)
  }

  school.children[7].cheer(100)
  morning = open_up(edit school, edit shop, edit rng)
  expect morning.sales == [Trade { seat: 7, kind: :clay, cents: 6 }]
}

test "the spares on offer add up over the children" {
  var school = plain_school(), shop = priced_shop()
  for (seat, count) in [(Seat(0), 13), (1, 40), (2, 9)] { give(edit school, seat, :clay, count) }
  shop.jar(:clay).offer = 60

  // The first can spare 3, the second sells the most that anyone will, and the third has too few.
  expect spares_on_offer(school, shop).of(:clay) == 3 + 12
}

test "neither the bags nor the shoppers take the tournament's prize" {
  (clay, bags, sales) = each((12, 1, 5), (13, 2, 0))
  var school = plain_school(), shop = Shop { ..priced_shop(), bags_a_week: 8 }, rng = random.new(1)
  school.marbles.deliver(:clay, clay)
  for edit child in school.children { child.receive(50) }
  shop.sponsor(school.marbles, Sponsorship { cup: :open, prize: :clay })
  morning = open_up(edit school, edit shop, edit rng)
  expect (morning.bags.size, morning.sales.size) == (bags, sales)
  expect school.marbles.tally(:shop).of(:clay) == 1
}

test "a child buys at most four marbles in a visit" {
  var school = stocked_school(), shop = priced_shop()
  school.children[0].receive(500)
  expect serve(edit school, edit shop, 0).size == 4
}

data Holding { owner: Int, kind: Kind, count: u8, sightings: u8, offer: Offer } where 0 <= owner < 3

fn is_bought_at(school: School, shop: Shop, kind: Kind, offer: Offer) -> Bool {
  var yard = school, buyer = Shop { ..shop, till: 1_000_000 }
  buyer.jar(kind).offer = offer
  all_seats().flat_map(seat => buy_back(edit yard, edit buyer, seat)).any(it => it.kind == kind)
}

test "the lowest ask is the least offer that really buys a marble" (holdings: List<Holding>) {
  var school = plain_school(), shop = Shop.open()
  for holding in holdings {
    give(edit school, holding.owner, holding.kind, holding.count % 16)
    school.children[holding.owner].see(holding.kind, holding.sightings)
    shop.jar(holding.kind).offer = holding.offer
  }

  kind = holdings.first()?.kind else Kind.clay
  if lowest_ask(school, shop, kind) is some(ask) {
    expect is_bought_at(school, shop, kind, ask) and not is_bought_at(school, shop, kind, ask - 1)
  } else {
    expect not is_bought_at(school, shop, kind, 99)
  }
}
