fn ada() -> Child {
  Child(Nature { name: "Ada", look: 0, talent: 50, base_allowance: 14 }, 2, 60)
}

expect [0, 12, 48, 228, 5000].map(sightings => worth_after(sightings)) == [60, 30, 12, 3, 1]

test "a kind loses worth as it's seen, and gains it as it's forgotten" {
  var child = ada()
  child.see(:clay, 48)
  expect child.worth_of(:clay) == 12 and child.worth_of(:galaxy) == 60
  child.forget_a_little()
  expect child.seen.of(:clay) == 40 and child.worth_of(:clay) == 13
}

test "a peek shows at most five of a kind" {
  var child = ada(), hoard = Tally {}
  hoard.add(:clay, 200)
  hoard.add(:steelie, 2)
  child.peek_into(hoard)
  expect child.seen.of(:clay) == 5 and child.seen.of(:steelie) == 2 and child.seen.total() == 7
}

test "savings stop at four weeks' pocket money" {
  var child = ada()
  child.collect_allowance()
  expect child.purse == 18
  for _ in 0..9 { child.collect_allowance() }
  expect child.purse == 72
}

test "three defeats make a grudge, and a summer forgives one of them" {
  var child = ada()
  for _ in 0..3 {
    expect not child.refuses(9)
    child.note_defeat(9)
  }

  expect child.refuses(9) and not child.refuses(8)
  child.move_up()
  expect not child.refuses(9) and child.defeats[9] == 2 and child.grade == 3
}

test "a child with no marbles skips, and one who has lost interest reads" {
  var child = ada()
  expect child.pastime(0) == :rope and child.pastime(1) == :marbles
  child.cheer(-41)
  expect child.pastime(0) == :rope and child.pastime(1) == :comics
}

test "an older child gets more pocket money" {
  expect [1, 6].map(grade => Child(ada().nature, grade, 60).allowance()) == [16, 26]
}
