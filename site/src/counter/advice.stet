// Aunt Win, who kept the shop before you, points out whatever matters most just now.
import ../money { money }
import ../rules/counter { bag_takers, spares_on_offer }
import ../rules/craze { fair_share, top_five_share }
import ../rules/editions { owners_needed }
import ../rules/game { Game, fewest_players, weeks_of_grace }
import ../rules/rarity { admirers }
import ../rules/tournament { weeks_to_rest }

pub data Advice { text: Text, is_urgent: Bool = false }

pub fn advice(game: Game) -> Advice {
  if warning(game) is some(text) { return Advice { text, is_urgent: true } }
  text = welcome(game)
    else bare_shelves(game)
    else edition_going_cheap(game)
    else pricing_mistake(game)
    else playground_trouble(game)
    else empty_jar(game)
    else opportunity(game)
    else offers_too_high(game)
    else "All's well. Remember that every marble you sell makes its kind a little less special."

  // An edition can be on offer for years, so it mustn't take the place of other advice.
  if game.school.marbles.next_edition() is some(next) and game.obstacle_to(next) is none {
    return Advice { text: "{text} You could commission {next.kind.label} now." }
  }

  Advice { text }
}

// With two threats there's no room for their cures, and the one that's nearer comes first.
fn warning(game: Game) -> Text? {
  if game.ending() is not none { return "The shutters are down. Shall we try another corner?" }
  to_revive = (weeks_of_grace - game.quiet_weeks).with_noun("week", "weeks")
  to_pay = (weeks_of_grace - game.weeks_in_debt).with_noun("week", "weeks")
  craze = "The craze is dying! You have {to_revive} to get {fewest_players} children playing."
  rent = "You're behind with the rent, and have {to_pay} to catch up."
  match (game.quiet_weeks, game.weeks_in_debt) {
    (0, 0) => none
    (_, 0) => "{craze} Try beginner bags and a tournament."
    (0, _) => "{rent} Sell what's in the jars, cheaply if you must."
    (quiet, in_debt) => if in_debt > quiet { "{rent} {craze}" } else { "{craze} {rent}" }
  }
}

fn welcome(game: Game) -> Text? {
  if game.week > 0 { return none }
  if game.school.marbles.tally(:shop).of(:peppermint) > 0 {
    return "Good. Now ring the bell, and watch them play for keeps. Keep the craze going, and one day this counter will be an emporium."
  }

  "The town's only marble shop is yours, dear. Children pay most for what they've seen least, and not one has seen a Peppermint. Order a box."
}

fn bare_shelves(game: Game) -> Text? {
  if game.shop.stock(game.school.marbles).total() > 0 { return none }
  "You have nothing to sell! Order some boxes, or tick “Keep stocked” and they'll come by themselves."
}

fn edition_going_cheap(game: Game) -> Text? {
  stock = game.shop.stock(game.school.marbles)
  kind = try game.editions_at(:hopeful)
    .map(edition => edition.kind)
    .first_where(
      kind => stock.of(kind) > 0 and game.shop.jar(kind).price < game.school.going_rate(kind)
    )
  "{kind.label} is priced below the {money(game.school.going_rate(kind))} it's worth. A few children will buy them all, and a Classic needs {owners_needed} owners."
}

fn pricing_mistake(game: Game) -> Text? {
  for kind in game.shop.stock(game.school.marbles).kinds() {
    jar = game.shop.jar(kind)
    if jar.offer > jar.price {
      return "You're offering more for {kind.label} than you sell it for."
    }

    if admirers(game.school, kind, jar.price) < 5 {
      return "Hardly anyone thinks {kind.label} is worth {money(jar.price)}. Lower the price, or leave it be until they've forgotten it."
    }
  }

  none
}

fn playground_trouble(game: Game) -> Text? {
  (school, shop) = (game.school, game.shop)
  skippers = school.seats_at(:rope).size
  if skippers >= 15 and bag_takers(school, shop).is_empty() {
    cure = if shop.bags_a_week == 0 {
      "Give out beginner bags"
    } else {
      "Order more {shop.bag_kind.label} for the bags"
    }

    return "{skippers} children have no marbles, and few of them will come in by themselves. {cure}."
  }

  share = top_five_share(school)
  if share >= fair_share + 10 and spares_on_offer(school, shop).total() == 0 {
    return "Five children hold {share}% of the marbles, and the rest are losing heart. Offer enough to buy some back."
  }

  is_flagging = school.children.count(child => child.zeal < 40) >= 30
  if is_flagging and shop.sponsorship is none and game.weeks_since_cup >= weeks_to_rest {
    return "Half the school has cooled on marbles. A tournament with a rare prize would wake them up."
  }

  none
}

fn empty_jar(game: Game) -> Text? {
  stock = game.shop.stock(game.school.marbles)
  kind = try game.shop.premises.kinds()
    .filter(kind => stock.of(kind) == 0 and game.school.going_rate(kind) >= kind.cost * 2)
    .max_by(kind => game.school.going_rate(kind))
  "The {kind.label} jar is empty, and they're worth {money(game.school.going_rate(kind))} each in the yard."
}

fn opportunity(game: Game) -> Text? {
  if game.shop.premises.next() is some(next) and game.shop.till >= next.price + next.rent * 3 {
    return "You can afford the {next.label}, and its new kinds would all be treasures."
  }

  kind = try game.shop.stock(game.school.marbles)
    .kinds()
    .first_where(kind => game.shop.jar(kind).price * 2 < game.school.going_rate(kind))
  "You could ask far more for {kind.label}. It would stay rare for longer, too."
}

fn offers_too_high(game: Game) -> Text? {
  on_offer = spares_on_offer(game.school, game.shop)
  cost = on_offer.kinds().sum(kind => on_offer.of(kind) * game.shop.jar(kind).offer)
  if on_offer.total() == 0 or cost <= game.shop.beyond_the_rent() { return none }
  "The children would sell back more than the till can pay for after the rent. Try lower offers."
}
