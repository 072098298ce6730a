fn two_boxes() -> Register {
  var register = Register()
  register.deliver(:clay, 3)
  register.deliver(:galaxy, 2)
  register
}

test "a delivery goes to the shop" {
  register = two_boxes()
  expect register.all.map(marble => marble.serial) == [1, 2, 3, 4, 5]
  expect register.tally(:shop).of(:clay) == 3 and register.tally(:shop).of(:galaxy) == 2
  expect register.pouches().all(pouch => pouch.total() == 0)
}

test "a marble that's handed over leaves one count and joins another" {
  var register = two_boxes()
  expect register.find(:shop, :galaxy) == 3
  register.hand_over(3, :child(7))
  register.award(3, 59)
  expect register.tally(:shop).total() == 4
  expect register.find(:child(7), :galaxy) is none
  expect register.pouches()[59].kinds() == [Kind.galaxy]
  expect register.all[3].times_won == 1
}

test "a leaver takes only their own marbles, whose serials aren't used again" {
  var register = two_boxes()
  register.hand_over(4, :child(1))
  register.hand_over(0, :child(2))
  register.carry_off(1, "Cass")
  register.deliver(:clay, 1)
  expect register.all.map(marble => marble.serial) == [1, 2, 3, 4, 6]
}

test "each edition is numbered from 1 to 24, whatever came before it" {
  var register = two_boxes()
  for edition in Edition.all {
    expect register.next_edition() == edition
    register.make_edition(edition)
    expect register.numbers(:shop, edition.kind) == List.filled_by(24, at => Number(at + 1))
  }

  expect register.next_edition() is none and register.numbers(:shop, :clay).is_empty()
}

test "the numbers that a leaver takes are remembered with their name" {
  var register = two_boxes()
  register.make_edition(:moonstone)
  for at in [0, 7, 11] { register.hand_over(at, :child(1)) }
  register.hand_over(8, :child(2))
  register.carry_off(1, "Cass")
  expect register.gone
    == [Number(3), 7].map(number => Keepsake { kind: :moonstone, number, leaver: "Cass" })
  expect register.numbers(:child(2), :moonstone) == [4]
}
