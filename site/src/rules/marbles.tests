fn two_boxes() -> Register {
  var register = Register()
  register.deliver(:clay, 3)
  register.deliver(:galaxy, 2)
  register
}

test "a delivery goes to the shop" {
  register = two_boxes()
  expect register.all.map(marble => marble.serial) == [1, 2, 3, 4, 5]
  expect register.tally(:shop).of(:clay) == 3 and register.tally(:shop).of(:galaxy) == 2
  expect register.pouches().all(pouch => pouch.total() == 0)
}

test "a marble that's handed over leaves one count and joins another" {
  var register = two_boxes()
  expect register.find(:shop, :galaxy) == 3
  register.hand_over(3, :child(7))
  register.award(3, 59)
  expect register.tally(:shop).total() == 4
  expect register.find(:child(7), :galaxy) is none
  expect register.pouches()[59].kinds() == [Kind.galaxy]
  expect register.all[3].times_won == 1
}

test "a leaver takes only their own marbles, whose serials aren't used again" {
  var register = two_boxes()
  register.hand_over(4, :child(1))
  register.hand_over(0, :child(2))
  register.carry_off(1)
  register.deliver(:clay, 1)
  expect register.all.map(marble => marble.serial) == [1, 2, 3, 4, 6]
}
