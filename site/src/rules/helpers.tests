import ./child { Child, Nature }
import ./editions { Number }
import ./game { Game }
import ./kinds { Kind }
import ./marbles { Register, Seat }
import ./school { School, all_seats }
import ./shop { Cup, Sponsorship }

// Sixty keen children who are all alike. They have no money and no marbles, and have seen none.
pub fn plain_school() -> School {
  children = all_seats().map(seat => {
    Child(Nature { name: "Child {seat}", look: 0, talent: 50, base_allowance: 14 }, 2, 100)
  })

  School { children, marbles: Register() }
}

pub fn make_editions_through(edit marbles: Register, kind: Kind) {
  while marbles.next_edition() is some(next) and Int(next.kind) <= Int(kind) {
    marbles.make_edition(next)
  }
}

// An edition's marbles come from the shop, for as long as it has any.
pub fn give(edit school: School, seat: Seat, kind: Kind, count: Size) {
  make_editions_through(edit school.marbles, kind)
  for _ in 0..count {
    if kind.is_edition() {
      school.marbles.hand_over(school.marbles.find(:shop, kind) else return, :child(seat))
    } else {
      school.marbles.deliver(kind, 1)
      school.marbles.hand_over(school.marbles.all.size - 1, :child(seat))
    }
  }
}

pub fn give_moonstones(edit school: School, seat: Seat, numbers: [Int]) {
  make_editions_through(edit school.marbles, :moonstone)
  for number in numbers {
    at = school.marbles.all.find_where(
      marble => marble.kind == :moonstone and marble.number == Number(number)
    )
    school.marbles.hand_over(at else panic("it hasn't left"), :child(seat))
  }
}

// An emporium that has made the editions up to this one, and asks too much to sell any. The last
// twenty children have enough Clay to keep the craze alive.
pub fn game_with_editions(last: Kind, week: Size) -> Game {
  var game = Game { ..Game(1), school: plain_school(), week }
  (game.shop.premises, game.shop.till) = (:emporium, 20_000)
  make_editions_through(edit game.school.marbles, last)
  for edition in game.school.marbles.editions() { game.shop.jar(edition.kind).price = 99 }
  for seat in 40..60 { give(edit game.school, seat, :clay, 30) }

  game
}

// Sets up the coming week so that the first forty children sit it out, and the kind ends it at this
// worth.
pub fn aim_for_worth(edit game: Game, kind: Kind, worth: Int) {
  for sightings in 0..40 {
    for seat in all_seats() {
      edit child = game.school.children[seat]
      child = Child(child.nature, child.grade, if seat < 40 { 0 } else { 100 })
      child.see(kind, sightings)
    }

    var trial = copy game
    _ = trial.play_week()
    if trial.school.going_rate(kind) == worth { return }
  }

  panic("no sightings give that worth")
}

// It's a year's last week, and Moonstone has had one good week. Cass, who is about to leave, has
// Nos. 1 to 10, and fourteen others have one each.
pub fn game_before_cass_leaves(does_another_leave: Bool) -> Game {
  var game = game_with_editions(:moonstone, 11)
  game.good_weeks[0] = 1
  edit children = game.school.children
  children[0] = Child(Nature { ..children[0].nature, name: "Cass" }, 6, 0)
  if does_another_leave { children[14] = Child(children[14].nature, 6, 0) }
  give(edit game.school, 0, :moonstone, 10)
  for seat in 1..=14 { give(edit game.school, seat, :moonstone, 1) }
  aim_for_worth(edit game, :moonstone, 36)
  game
}

// Ada, with 30 Clay, and Bea are the only entrants of a cup for a Galaxy, whose final is the best
// of three. Nobody is keen enough to play at recess.
pub fn game_before_a_final(seed: Int, beas_clay: Size, cup: Cup = :open) -> Game {
  var game = Game { ..Game(1), seed, school: plain_school() }
  for edit child in game.school.children { child.cheer(-100) }
  for (seat, name, clay) in [(0, "Ada", 30), (1, "Bea", beas_clay)] {
    game.school.children[seat] = Child(Nature { ..game.school.children[seat].nature, name }, 2, 0)
    give(edit game.school, seat, :clay, clay)
  }

  game.shop.premises = :parlor
  game.school.marbles.deliver(:galaxy, 1)
  plan = Sponsorship { cup, prize: :galaxy, is_best_of_three: true }
  game.shop.sponsor(game.school.marbles, plan)
  game
}

// A parlor offers 10¢ for Clay, and Ada has 30 that are worth 1¢ each to her. Nobody else has a
// marble, and nobody is keen enough to buy one.
pub fn game_with_a_seller(till: Int) -> Game {
  var game = Game { ..Game(1), school: plain_school() }
  for edit child in game.school.children { child.cheer(-100) }
  game.school.children[0] = Child(Nature { ..game.school.children[0].nature, name: "Ada" }, 2, 0)
  game.school.children[0].see(:clay, 708)
  give(edit game.school, 0, :clay, 30)
  (game.shop.premises, game.shop.till) = (:parlor, till)
  game.shop.jar(:clay).offer = 10
  game
}
