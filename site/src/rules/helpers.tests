// The scenes that tests share, and the ways to change one.
import ./child { Child, Grade, Nature, Percent }
import ./editions { Number }
import ./game { Game }
import ./kinds { Kind }
import ./marbles { Register, Seat }
import ./school { School, all_seats }
import ./shop { Premises }

// Sixty keen children who are all alike. They have no money and no marbles, and have seen none.
pub fn plain_school() -> School {
  children = all_seats().map(seat => {
    Child(Nature { name: "Child {seat}", look: 0, talent: 50, base_allowance: 14 }, 2, 100)
  })

  School { children, marbles: Register() }
}

// A new shop with empty jars, beside the plain school.
pub fn plain_game(seed: Int = 1, week: Size = 0) -> Game {
  Game { ..Game(1), seed, school: plain_school(), week }
}

// The same, but nobody is keen enough to buy a marble or to play at recess.
pub fn bored_game(seed: Int = 1, week: Size = 0) -> Game {
  var game = plain_game(seed: seed, week: week)
  bore(edit game.school)
  game
}

// A new game, with its own school and first boxes, whose shop has been moved.
pub fn new_game_at(premises: Premises, till: Int = 500, week: Size = 0) -> Game {
  var game = Game { ..Game(1), week }
  (game.shop.premises, game.shop.till) = (premises, till)
  game
}

// The child keeps their marbles and whatever isn't given here, but starts again with no money,
// sightings or games.
pub fn remake_child(
  edit school: School,
  seat: Seat,
  name: Str? = none,
  talent: Percent? = none,
  grade: Grade? = none,
  zeal: Percent? = none,
) {
  was = school.children[seat]
  nature = Nature {
    ..was.nature,
    name: name else was.name(),
    talent: talent else was.nature.talent,
  }

  school.children[seat] = Child(nature, grade else was.grade, zeal else was.zeal)
}

// Those in the seats from..to, or else the whole school, lose all of their keenness.
pub fn bore(edit school: School, from: Int = 0, to: Int = 60) {
  for seat in from..to { school.children[seat].cheer(-100) }
}

pub fn show_everyone(edit school: School, kind: Kind, sightings: Size) {
  for edit child in school.children { child.see(kind, sightings) }
}

// The child loses to the rival until they count this many defeats. At three, they refuse to play.
pub fn build_grudge(edit school: School, seat: Seat, against: Seat, defeats: Int = 3) {
  while school.children[seat].defeats[against] < defeats {
    school.children[seat].note_defeat(against)
  }
}

pub fn make_editions_through(edit marbles: Register, kind: Kind) {
  while marbles.next_edition() is some(next) and Int(next.kind) <= Int(kind) {
    marbles.make_edition(next)
  }
}

// An edition's marbles come from the shop, for as long as it has any.
pub fn give(edit school: School, seat: Seat, kind: Kind, count: Size) {
  make_editions_through(edit school.marbles, kind)
  for _ in 0..count {
    if kind.is_edition() {
      school.marbles.hand_over(school.marbles.find(:shop, kind) else return, :child(seat))
    } else {
      school.marbles.deliver(kind, 1)
      school.marbles.hand_over(school.marbles.all.size - 1, :child(seat))
    }
  }
}

pub fn give_moonstones(edit school: School, seat: Seat, numbers: [Int]) {
  make_editions_through(edit school.marbles, :moonstone)
  for number in numbers {
    at = school.marbles.all.find_where(
      marble => marble.kind == :moonstone and marble.number == Number(number)
    )
    school.marbles.hand_over(at else panic("it hasn't left"), :child(seat))
  }
}

// An emporium that has made the editions up to this one, and asks too much to sell any. The last
// twenty children have enough Clay to keep the craze alive.
pub fn game_with_editions(last: Kind, week: Size) -> Game {
  var game = plain_game(week: week)
  (game.shop.premises, game.shop.till) = (:emporium, 20_000)
  make_editions_through(edit game.school.marbles, last)
  for edition in game.school.marbles.editions() { game.shop.jar(edition.kind).price = 99 }
  for seat in 40..60 { give(edit game.school, seat, :clay, 30) }

  game
}

// Sets up the coming week so that the first forty children sit it out, and the kind ends it at this
// worth.
pub fn aim_for_worth(edit game: Game, kind: Kind, worth: Int) {
  for sightings in 0..40 {
    for seat in all_seats() { remake_child(edit game.school, seat, zeal: 100) }
    bore(edit game.school, to: 40)
    show_everyone(edit game.school, kind, sightings)
    var trial = copy game
    _ = trial.play_week()
    if trial.school.going_rate(kind) == worth { return }
  }

  panic("no sightings give that worth")
}

// It's a year's last week, and Moonstone has had one good week. Cass, who is about to leave, has
// Nos. 1 to 10, and fourteen others have one each.
pub fn game_before_cass_leaves(does_another_leave: Bool) -> Game {
  var game = game_with_editions(:moonstone, 11)
  game.good_weeks[0] = 1
  remake_child(edit game.school, 0, name: "Cass", grade: 6)
  if does_another_leave { remake_child(edit game.school, 14, grade: 6) }
  give(edit game.school, 0, :moonstone, 10)
  for seat in 1..=14 { give(edit game.school, seat, :moonstone, 1) }
  aim_for_worth(edit game, :moonstone, 36)
  game
}

// The shop offers 10¢ for Clay, and Ada has 30 that are worth 1¢ each to her. Nobody else has a
// marble, and nobody is keen enough to buy one.
pub fn game_with_a_seller(till: Int, premises: Premises = :parlor) -> Game {
  var game = bored_game()
  remake_child(edit game.school, 0, name: "Ada")
  game.school.children[0].see(:clay, 708)
  give(edit game.school, 0, :clay, 30)
  (game.shop.premises, game.shop.till) = (premises, till)
  game.shop.jar(:clay).offer = 10
  game
}

// Child 7 has beaten Child 2 three times, and has seen a good deal of Clay.
pub fn game_with_a_champion() -> Game {
  var game = plain_game()
  give(edit game.school, 7, :clay, 30)
  give(edit game.school, 7, :peppermint, 2)
  give(edit game.school, 2, :clay, 4)
  game.school.children[7].see(:clay, 48)
  game.school.children[7].receive(125)
  game.school.children[2].cheer(-90)
  build_grudge(edit game.school, 2, against: 7)
  game
}
