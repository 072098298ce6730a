// What's remembered of the last week: the shop's receipt, the playground's gossip and each child's
// games.
import format
import ../rules/game { Game, Week }
import ../rules/marbles { Seat }
import ./gossip { Story }
import ./played { Played, games_played }
import ./receipt { Receipt, Spending }

pub data Report {
  // A save has the receipt's sums side by side with the rest.
  sums: format.Flat<Receipt>,
  stories: List<Story>,
  // In the order that they were played. It's none in a save from before they were kept.
  games: List<Played>? = none,
}

pub fn Report.new(spent: Spending, before: Game, week: Week, after: Game) -> Report {
  Report {
    sums: format.Flat(Receipt(spent, before.shop, week)),
    stories: gossip.stories(before, week, after),
    games: games_played(before.school, week, after.school),
  }
}

pub fn Report.receipt(self) -> read Receipt { @sums.value }

pub fn Report.games_of(self, seat: Seat) -> List<Played>? {
  (try @games).filter(played => played.seat == seat)
}
