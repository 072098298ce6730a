import random
import ./counter { buy_back, serve }
import ./game { Game }
import ./helpers {
  aim_for_worth, game_before_cass_leaves, game_with_editions, give, give_moonstones, plain_school,
}
import ./keeps
import ./marbles { Owner }
import ./shop { Shop, Sponsorship }
import ./tournament

fn moonstones(school: School, owner: Owner) -> List<Number> {
  school.marbles.numbers(owner, :moonstone)
}

// The other numbers have left the school.
fn school_with_only(numbers: [Int]) -> School {
  var school = plain_school()
  give_moonstones(
    edit school,
    59,
    List.filled_by(24, at => at + 1).filter(it => not numbers.has(it)),
  )
  school.marbles.carry_off(59, "Cass")
  school
}

test "the shop sells its lowest numbers, and more of them to one child if they're cheap" {
  (price, bought, change) = each((55, 1, 145), (45, 3, 65))
  var school = plain_school(), shop = Shop.open()
  school.marbles.make_edition(:moonstone)
  school.children[0].receive(200)
  shop.jar(:moonstone).price = price
  _ = serve(edit school, edit shop, 0)
  expect moonstones(school, :child(0)) == [Number(1), 2, 3][..bought]
  expect school.children[0].purse == change
}

test "the last of an edition is kept for a cup's champion" {
  var school = school_with_only([23, 24]), shop = Shop.open(), rng = random.new(1)
  plan = Sponsorship { cup: :open, prize: :moonstone }
  for seat in 1..=8 { give(edit school, seat, :clay, 30) }
  school.children[0].receive(200)
  shop.jar(:moonstone).price = 45
  shop.sponsor(school.marbles, plan)
  _ = serve(edit school, edit shop, 0)
  expect moonstones(school, :child(0)) == [23]
  cup = tournament.hold(edit school, plan, 3, edit rng) else panic("there are entrants")
  expect moonstones(school, :child(cup.champion)) == [24]
}

test "a child swaps their lowest number" {
  var school = plain_school()
  give_moonstones(edit school, 0, [9, 3, 7])
  give(edit school, 1, :clay, 1)
  school.children[0].see(:moonstone, 9)
  school.children[1].see(:clay, 9)
  _ = keeps.swap(edit school, 0, 1)
  expect moonstones(school, :child(1)) == [3]
}

test "a child sells back their lowest number at its worth, and it's the next to be sold" {
  var school = school_with_only([5, 8, 20]), shop = Shop.open()
  give(edit school, 0, :clay, 9)
  give_moonstones(edit school, 0, [8, 5])
  school.children[0].see(:moonstone, 6)
  shop.jar(:moonstone).offer = 39
  expect buy_back(edit school, edit shop, 0).is_empty()
  shop.jar(:moonstone).offer = 40
  _ = buy_back(edit school, edit shop, 0)
  expect moonstones(school, :shop) == [5, 20]
  school.children[1].receive(60)
  _ = serve(edit school, edit shop, 1)
  expect moonstones(school, :child(1)) == [5]
}

fn end_week_of_firefly(edit game: Game, owners: Int, worth: Int) {
  for seat in all_seats() {
    if game.school.marbles.find(:child(seat), :firefly) is some(at) {
      game.school.marbles.hand_over(at, :shop)
    }
  }

  for seat in 0..owners { give(edit game.school, seat, :firefly, 1) }
  aim_for_worth(edit game, :firefly, worth)
  _ = game.play_week()
}

test "a good week needs fourteen owners and a treasure, and enough of them make a Classic for good" {
  var game = game_with_editions(:firefly, 0)
  for (owners, worth, good_weeks) in [
    (14, 36, 1), (13, 48, 1), (20, 34, 1), (14, 36, 2), (15, 40, 3),
  ] {
    expect game.standing(:firefly) == :hopeful
    end_week_of_firefly(edit game, owners, worth)
    expect game.good_weeks_of(:firefly) == good_weeks
  }

  expect game.editions_at(:classic) == [Edition.firefly]
  give(edit game.school, 0, :firefly, 9)
  for seat in 0..10 { game.school.marbles.carry_off(seat, "Cass") }
  end_week_of_firefly(edit game, 5, 20)
  expect Edition.firefly.remaining(game.school) == 5 and game.standing(:firefly) == :classic
}

test "a year's last week is judged after the summer" {
  (does_another_leave, standing) = each((false, Standing.classic), (true, Standing.lost))
  var game = game_before_cass_leaves(does_another_leave)
  _ = game.play_week()
  expect game.standing(:moonstone) == standing and game.standing(:firefly) == :uncommissioned
}

test "those in the shop, even a prize, keep an edition from being Lost" {
  (taken, standing) = each((10, Standing.hopeful), (11, Standing.lost))
  var game = game_with_editions(:moonstone, 0)
  give(edit game.school, 0, :moonstone, taken)
  game.school.marbles.carry_off(0, "Cass")
  game.shop.sponsor(game.school.marbles, Sponsorship { cup: :open, prize: :moonstone })
  expect game.standing(:moonstone) == standing
}
