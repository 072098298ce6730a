// What the playground has to say about a week, and in what words.
import ../money { money }
import ../rules/final { games_won }
import ../rules/game { Game, Week }
import ../rules/keeps { Bout }
import ../rules/kinds { Kind }
import ../rules/marbles { Seat }
import ../rules/rarity { rarity_at }
import ../rules/school { School, all_seats }
import ../rules/tournament { Tournament }

// A child is pictured by their look, since their seat may be someone else's after the summer.
pub type Picture = marble(Kind) | child(u16)

pub data Story { picture: Picture, text: Text }

// In the order that they're told.
pub fn stories(before: Game, week: Week, after: Game) -> List<Story> {
  bouts = week.dated_bouts().map(dated => dated.bout)
  others = [
    cup_story(before, week),
    winner_story(before.school, bouts),
    treasure_story(before.school, bouts),
    bust_story(before.school, bouts),
    refusal_story(before.school, week),
    bag_story(before.school, week),
  ]

  lost_stories(before, after) + rarity_stories(before, after) + others.filter_map(story => story)
}

fn lost_stories(before: Game, after: Game) -> List<Story> {
  after.editions_newly_at(:lost, before).map(edition => {
    left = edition.remaining(after.school)
    text = "{edition.kind.label} is Lost. With {left} left, it can never be a Classic."
    Story { picture: :marble(edition.kind), text }
  })
}

fn rarity_stories(before: Game, after: Game) -> List<Story> {
  before.kinds().filter_map(kind => {
    rate = after.school.going_rate(kind)
    news = match (rarity_at(before.school.going_rate(kind)), rarity_at(rate)) {
      (:treasure, :treasure) | (:common, :common) => return none
      (:treasure, _) => "Too many have seen {kind.label} for it to be a treasure."
      (_, :treasure) => "{kind.label} is seen so seldom that it's a treasure again."
      (_, :common) => "{kind.label} is everywhere, and nobody is impressed."
      else => return none
    }

    Story { picture: :marble(kind), text: "{news} It's worth {money(rate)} now." }
  })
}

fn cup_story(before: Game, week: Week) -> Story? {
  plan = try before.shop.sponsorship
  cup = week.tournament else {
    text = "Too few had marbles for the {plan.cup.label}, so you got your fee and your prize back."
    return Story { picture: :marble(plan.prize), text }
  }

  about(before.school, cup.champion, victory(before.school, cup))
}

// The four ways that a final can go.
type Outcome = never_played | one_game | played_out | cut_short

table outcome(has_a_game: Bool, is_best_of_three: Bool, has_a_refusal: Bool) -> Outcome {
  false | _     | _     => :never_played
  true  | false | _     => :one_game
  true  | true  | false => :played_out
  true  | true  | true  => :cut_short
}

fn victory(school: School, cup: Tournament) -> Text {
  won = "{name(school, cup.champion)} won the {cup.plan.cup.label}"
  score = "{games_won(cup.final, cup.champion)}–{games_won(cup.final, cup.runner_up)}"
  prize = "and your {cup.plan.prize.label}"
  runner_up = name(school, cup.runner_up)
  has_a_game = cup.final.any(round => not round.bouts.is_empty())
  has_a_refusal = cup.final.any(round => not round.refusals.is_empty())
  match outcome(has_a_game, cup.plan.is_best_of_three, has_a_refusal) {
    :never_played => "{won}, {prize}. {runner_up} refused to play the final."
    :one_game => "{won}, {prize}."
    :played_out => "{won} {score}, {prize}."
    :cut_short => "{won} {score}, {prize}. {runner_up} refused to play on."
  }
}

fn winner_story(school: School, bouts: [Bout]) -> Story? {
  best = try all_seats().max_by(seat => net_winnings(bouts, seat))
  gain = net_winnings(bouts, best)
  if gain == 0 { return none }
  about(
    school,
    best,
    "{name(school, best)} won the most, and is {gain.with_noun("marble", "marbles")} up.",
  )
}

fn net_winnings(bouts: [Bout], seat: Seat) -> Int {
  won = bouts.filter(bout => bout.winner == seat).sum(bout => Int(bout.marbles_won))
  won - bouts.filter(bout => bout.loser == seat).sum(bout => Int(bout.marbles_won))
}

fn treasure_story(school: School, bouts: [Bout]) -> Story? {
  rates = Kind.all.map(kind => school.going_rate(kind))
  bout = try bouts.max_by(bout => rates[Int(bout.prize)])
  if rarity_at(rates[Int(bout.prize)]) != :treasure { return none }
  text =
    "{name(school, bout.loser)} lost a precious {bout.prize.label} to {name(school, bout.winner)}."
  Story { picture: :marble(bout.prize), text }
}

fn bust_story(school: School, bouts: [Bout]) -> Story? {
  losers = bouts.filter(bout => bout.is_last_marble).map(bout => bout.loser)
  about(
    school,
    try losers.first(),
    "{roll_call(school, losers)} lost everything, and took up jump rope.",
  )
}

fn refusal_story(school: School, week: Week) -> Story? {
  askers = week.recesses.flat_map(recess => recess.refusals).map(refusal => refusal.asker)
  loneliest = try askers.max_by(seat => askers.count(other => other == seat))
  recesses = askers.count(seat => seat == loneliest).with_noun("recess", "recesses")
  text = "{name(school, loneliest)} has won too often, and was turned away at {recesses}."
  about(school, loneliest, text)
}

fn bag_story(school: School, week: Week) -> Story? {
  takers = week.morning.bags
  about(
    school,
    try takers.first(),
    "{roll_call(school, takers)} dropped the rope for a beginner bag.",
  )
}

fn about(school: School, seat: Seat, text: Str) -> Story {
  Story { picture: :child(school.children[seat].nature.look), text }
}

fn name(school: School, seat: Seat) -> Str { school.children[seat].name() }

// Lists up to four names, as in "Ada, Bea and Cass".
fn roll_call(school: School, seats: [Seat]) -> Text {
  var names = school.names_of(seats)
  if names.size > 4 {
    names.truncate(3)
    names.push("{seats.size - 3} others")
  }

  last = names.pop() else return "nobody"
  if names.is_empty() { last } else { "{names.join(", ")} and {last}" }
}
