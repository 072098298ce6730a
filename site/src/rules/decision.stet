// Everything that the shopkeeper can do between weeks.
import ./editions { Edition }
import ./game { Game }
import ./kinds { Kind }
import ./marbles { only_delivered }
import ./shop { BagCount, Jar, Offer, Premises, Price, Shop, Sponsorship, tournament_fee }

pub type Decision =
  | order_box(Kind)
  | set_price(Kind, Price)
  | set_offer(Kind, Offer)
  | keep_stocked(Kind, Bool)
  | set_bags(BagCount)
  | set_bag_kind(Kind)
  | sponsor(Sponsorship)
  | call_off_tournament
  | expand
  | commission(Edition)

// A decision that the shop can't afford does nothing.
pub fn carry_out(edit game: Game, decision: Decision) {
  claim is_done_as_asked(old game, game, decision)

  // The shopkeeper can't spend the till into debt, or touch a child's purse or marbles.
  claim game.shop.till >= min(0, old game.shop.till)
  claim identical(game.school.children, old game.school.children)
  claim every at, marble in old game.school.marbles.all {
    game.school.marbles.all.get(at) == marble
  }

  // No decision turns back the clock, or puts off the shop's closing.
  claim identical(game, Game {
    ..old game,
    school: game.school,
    shop: game.shop,
    edition_year: game.edition_year,
  })

  claim decision is :commission(_) or game.edition_year == old game.edition_year

  // The shop moves only when that's what was decided, and then only one step up.
  claim game.shop.premises == old game.shop.premises
    or decision == :expand and Int(game.shop.premises) == Int(old game.shop.premises) + 1

  // A tournament is sponsored only for a prize that the shop has.
  claim if old game.shop.has_its_prize(game.school.marbles) {
    game.shop.has_its_prize(game.school.marbles)
  }

  // Only an order or a commission brings new marbles. They go to the shop, which pays for them.
  claim if decision is :order_box(_) | :commission(_) {
    only_delivered(
      old game.school.marbles,
      game.school.marbles,
      old game.shop.till - game.shop.till,
    )
  } else {
    identical(game.school.marbles, old game.school.marbles)
  }

  claim if decision is :order_box(_) {
    identical(game.shop, Shop { ..old game.shop, till: game.shop.till })
  }

  // Apart from those, only a move costs anything for good.
  claim if decision is not :order_box(_) and decision is not :commission(_) {
    has_moved = game.shop.premises != old game.shop.premises
    funds(game.shop) == funds(old game.shop) - if has_moved { game.shop.premises.price } else { 0 }
  }

  edit shop = game.shop
  match decision {
    :order_box(kind) => shop.order_box(edit game.school.marbles, kind)
    :set_price(kind, price) => shop.jar(kind).price = price
    :set_offer(kind, offer) => shop.jar(kind).offer = offer
    :keep_stocked(kind, is_kept) => if not kind.is_edition() {
      shop.jar(kind).is_kept_stocked = is_kept
    }
    :set_bags(count) => shop.bags_a_week = count
    :set_bag_kind(kind) => if not kind.is_edition() { shop.bag_kind = kind }
    :sponsor(plan) => shop.sponsor(game.school.marbles, plan)
    :call_off_tournament => shop.call_off_tournament()
    :expand => shop.expand()
    :commission(edition) => game.commission(edition)
  }
}

// Whether the shop is just as the shopkeeper asked, whatever they had asked for before.
spec fn is_done_as_asked(before: Game, after: Game, decision: Decision) -> Bool {
  (was, now) = (before.shop, after.shop)
  match decision {
    :set_price(kind, price) => has_jar(was, now, kind, Jar { ..was.jar(kind), price })
    :set_offer(kind, offer) => has_jar(was, now, kind, Jar { ..was.jar(kind), offer })
    :keep_stocked(kind, _) | :set_bag_kind(kind) if kind.is_edition() => now == was
    :keep_stocked(kind, is_kept_stocked) =>
      has_jar(was, now, kind, Jar { ..was.jar(kind), is_kept_stocked })
    :set_bags(bags_a_week) => now == Shop { ..was, bags_a_week }
    :set_bag_kind(bag_kind) => now == Shop { ..was, bag_kind }
    :call_off_tournament => now == Shop { ..was, till: now.till, sponsorship: none }
    :sponsor(plan) => {
      has_prize = before.school.marbles.held_of(:shop, plan.prize) > 0
      can_afford = was.sponsorship is none and has_prize and tournament_fee <= was.till
      now == if can_afford { Shop { ..was, till: now.till, sponsorship: plan } } else { was }
    }
    :expand => if Premises.all.get(Int(was.premises) + 1) is some(next) and next.price <= was.till {
      now == Shop { ..was, till: now.till, premises: next }
    } else {
      now == was
    }
    :order_box(kind) => {
      can_afford = Int(kind) < was.premises.jar_count and kind.cost * kind.box_size <= was.till
      delivered = after.school.marbles.all[before.school.marbles.all.size..]
      delivered.size == (if can_afford { kind.box_size } else { 0 })
        and every marble in delivered { marble.kind == kind }
    }
    :commission(edition) => if may_commission(before, edition) {
      made = after.school.marbles.all[before.school.marbles.all.size..]
      made.size == 24
        and (every marble in made { marble.kind == edition.kind })
        and after.school.marbles.editions_made == Int(edition) + 1
        and after.edition_year == before.week / 12 + 1
        and now.till == was.till - 600 * (Int(edition) + 1)
        and has_jar(Shop { ..was, till: now.till }, now, edition.kind, Jar { price: 60 })
    } else {
      identical(after, before)
    }
  }
}

// They come in order, one a year, and each costs $6 more. The first three need just the parlor.
spec fn may_commission(game: Game, edition: Edition) -> Bool {
  Int(edition) == game.school.marbles.editions_made
    and game.edition_year != game.week / 12 + 1
    and game.shop.till >= 600 * (Int(edition) + 1)
    and (game.shop.premises == :emporium or game.shop.premises == :parlor and Int(edition) < 3)
}

// Whether this kind's jar is now so, and the rest of the shop stands.
spec fn has_jar(was: Shop, now: Shop, kind: Kind, jar: Jar) -> Bool {
  now == Shop { ..was, jars: now.jars } and every other: Kind {
    now.jar(other) == if other == kind { jar } else { was.jar(other) }
  }
}

// The till, with the fee that calling off a tournament would bring back.
spec fn funds(shop: Shop) -> Int {
  shop.till + if shop.sponsorship is not none { tournament_fee } else { 0 }
}
