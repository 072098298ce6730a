test "a box is paid for and goes into its jar" {
  var shop = Shop.open(), marbles = Register()
  expect shop.order_box(edit marbles, :cats_eye)
  expect shop.till == 420 and marbles.tally(:shop).of(:cats_eye) == 20
}

test "there's no box without a jar for it, or without the money" {
  var shop = Shop.open(), marbles = Register()
  expect not shop.order_box(edit marbles, :bluebottle)
  shop.till = 59
  expect not shop.order_box(edit marbles, :clay)
  shop.till = 60
  expect shop.order_box(edit marbles, :clay) and shop.till == 0
}

test "the shop grows one step at a time, up to the emporium" {
  var shop = Shop { ..Shop.open(), till: Premises.shelves.price - 1 }
  expect not shop.expand()
  shop.till = Premises.all.sum(premises => premises.price) + 7
  expect shop.expand() and shop.premises.kinds().last() == Kind.bumblebee
  for _ in 0..3 { expect shop.expand() }
  expect shop.premises == :emporium and shop.premises.kinds().size == 10
  expect not shop.expand() and shop.till == 7
}

test "a tournament is paid for once, sets its prize aside, and is refunded once" {
  var shop = Shop.open(), marbles = Register()
  plan = Sponsorship { cup: :open, prize: :galaxy }
  shop.sponsor(marbles, plan)
  expect shop.sponsorship is none and shop.till == 500
  marbles.deliver(:galaxy, 3)
  for _ in 0..2 { shop.sponsor(marbles, plan) }
  expect shop.till == 425 and shop.stock(marbles).of(:galaxy) == 2
  for _ in 0..2 { shop.call_off_tournament() }
  expect shop.till == 500 and shop.stock(marbles).of(:galaxy) == 3
}

test "a jar that's kept stocked is topped up past what left it, while the money lasts" {
  var shop = Shop.open(), marbles = Register(), outflow = Tally {}
  outflow.add(:clay, 30)
  outflow.add(:cats_eye, 5)
  outflow.add(:peppermint, 99)
  shop.jar(:clay).is_kept_stocked = true
  shop.jar(:peppermint).is_kept_stocked = true
  expect shop.restock(edit marbles, outflow) == 2 * 60 + 4 * 80 and shop.till == 60
  expect shop.premises.kinds().map(kind => shop.stock(marbles).of(kind)) == [60, 0, 40]
}
