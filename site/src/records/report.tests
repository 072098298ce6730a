import ../rules/school { all_seats }
import ../rules/shop { Cup, Sponsorship }

test "each child's games agree with their own score, and with their pouch from day to day" (
  seed: u32,
  cup: Cup,
  is_before_summer: Bool,
) {
  set_time_limit(120s)
  var game = Game { ..Game(seed), week: if is_before_summer { 11 } else { 10 } }
  game.shop.sponsor(game.school.marbles, Sponsorship { cup, prize: :clay })
  before = game
  week = game.play_week()
  report = Report(Spending {}, before, week, game)
  occasions = ["Monday", "Tuesday", "Wednesday", "Thursday", "Friday", cup.label]
  rounds = week.tournament?.rounds() else panic("the cup was held")
  mornings = week.recesses.map(recess => recess.pouches) + [rounds[0].pouches]
  for seat in all_seats() {
    (child, games) = (game.school.children[seat], report.games_of(seat) else panic("it has games"))
    expect games.count(it => it.gain > 0) == child.wins
    expect games.count(it => it.gain < 0) == child.losses
    order = games.map(it => occasions.find(it.occasion) else panic("it's a day or the cup"))
    expect order == order.sorted()
    if is_before_summer and child.grade == 1 { continue }
    for day in 0..week.recesses.size {
      expect games.filter(it => it.occasion == occasions[day]).sum(it => it.gain)
        == mornings[day + 1][seat].total() - mornings[day][seat].total()
    }

    // A cup is a knockout, so a loss there is the last game of the week.
    expect games.all(it => it.occasion != cup.label or it.gain > 0 or it == games.last())
  }
}
