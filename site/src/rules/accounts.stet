// What a whole week may do to the money, the marbles and the grudges. Each of these compares the
// game before and after with the week's record, and `Game.play_week` is proved to keep them all.
import ./calendar { Outlook }
import ./child { Child }
import ./counter { cents_in, cents_with }
import ./craze { carried_off }
import ./editions { Edition }
import ./game { Game, Week }
import ./keeps { Bout, defeats_in, winnings_in }
import ./marbles { Marble, Seat, cost_of, keepsakes_stand }
import ./round { bouts_in }
import ./shop { Shop, tournament_fee }

pub spec fn all_add_up(before: Game, after: Game, week: Week) -> Bool {
  purses_add_up(before, after, week)
    and nobody_overspends(before, week)
    and only_purchases_cost(before, after, week)
    and till_adds_up(before, after, week)
    and buybacks_leave_no_debt(after, week)
    and pouches_add_up(before, after, week)
    and shop_is_the_only_source(before, after, week)
    and (ends_the_year(before) or no_marble_is_lost(before, after))
    and grudges_add_up(before, after, week)
    and refusals_are_respected(before, week)
    and shop_stands(before, after)
    and bad_weeks_are_counted(before, after)
    and keepsakes_stand(before.school.marbles, after.school.marbles)
    and good_weeks_are_counted(before, after)
}

// Every game of the week, at recess or in the tournament.
pub spec fn bouts_of(week: Week) -> [Bout] {
  bouts_in(week.recesses)
    + if week.tournament is some(cup) { bouts_in(cup.bracket) + bouts_in(cup.final) } else { [] }
}

pub spec fn ends_the_year(before: Game) -> Bool { before.week % 12 == 11 }

spec fn leaves(before: Game, seat: Seat) -> Bool {
  ends_the_year(before) and before.school.children[seat].grade == 6
}

// What a child brings to school: their savings, as much of the week's allowance as fits under a cap
// of four, and a whole one from any grandparents.
pub spec fn pocket_money(child: Child, outlook: Outlook) -> Int {
  room = max(0, 4 * child.allowance() - child.purse)
  child.purse
    + min(child.allowance(), room)
    + if outlook == :visitors { child.allowance() } else { 0 }
}

// A purse gains its allowance and its buybacks, and loses what it spent. A newcomer's is empty.
pub spec fn purses_add_up(before: Game, after: Game, week: Week) -> Bool {
  every seat: Seat {
    brought = pocket_money(before.school.children[seat], before.outlook())
    after.school.children[seat].purse
      == if leaves(before, seat) { 0 } else { brought + week.morning.cents_gained(seat) }
  }
}

pub spec fn nobody_overspends(before: Game, week: Week) -> Bool {
  every seat: Seat {
    cents_with(week.morning.sales, seat)
      <= pocket_money(before.school.children[seat], before.outlook())
  }
}

// Whatever allowances and caps there are, a child keeps all that they had or were paid, and didn't
// spend.
pub spec fn only_purchases_cost(before: Game, after: Game, week: Week) -> Bool {
  every seat: Seat {
    leaves(before, seat)
      or after.school.children[seat].purse
        >= before.school.children[seat].purse + week.morning.cents_gained(seat)
  }
}

// The fee comes back if the tournament that it paid for wasn't held.
pub spec fn till_adds_up(before: Game, after: Game, week: Week) -> Bool {
  is_refunded = before.shop.sponsorship is not none and week.tournament is none
  income = cents_in(week.morning.sales) + if is_refunded { tournament_fee } else { 0 }
  costs = cents_in(week.morning.buybacks) + before.shop.premises.rent + week.restocking
  after.shop.till == before.shop.till + income - costs
}

// A week in which the shop buys anything back never ends in debt, whatever else it pays for.
pub spec fn buybacks_leave_no_debt(after: Game, week: Week) -> Bool {
  week.morning.buybacks.is_empty() or after.shop.till >= 0
}

// A pouch changes by what passed over the counter, what was won and lost, and any prize.
pub spec fn pouches_add_up(before: Game, after: Game, week: Week) -> Bool {
  every seat: Seat {
    prizes = Int(week.tournament is some(cup) and cup.champion == seat)
    gained = week.morning.marbles_gained(seat) + winnings_in(bouts_of(week), seat) + prizes
    after.school.marbles.held_by(:child(seat))
      == if leaves(before, seat) { 0 } else { before.school.marbles.held_by(:child(seat)) + gained }
  }
}

// The register holds the marbles that it had, less those that the leavers took. Any after those are
// new, and they're in the shop, which has paid for them.
pub spec fn shop_is_the_only_source(before: Game, after: Game, week: Week) -> Bool {
  (was, now) = (before.school.marbles.all, after.school.marbles.all)
  kept = was.size - carried_off(week.leavers)
  0 <= kept <= now.size
    and (every marble in now[..kept] {
      any earlier in was { is_same(earlier, marble) }
    })
    and (every marble in now[kept..] { marble.owner == :shop })
    and cost_of(now[kept..]) == week.restocking
}

pub spec fn no_marble_is_lost(before: Game, after: Game) -> Bool {
  (was, now) = (before.school.marbles.all, after.school.marbles.all)
  was.size <= now.size and every at, marble in was { is_same(marble, now[at]) }
}

spec fn is_same(one: Marble, other: Marble) -> Bool {
  one.serial == other.serial and one.kind == other.kind and one.number == other.number
}

// Each defeat is remembered. Only a summer forgives one, and a newcomer has a clean slate.
pub spec fn grudges_add_up(before: Game, after: Game, week: Week) -> Bool {
  every seat: Seat, rival: Seat {
    defeats = before.school.children[seat].defeats[rival] + defeats_in(bouts_of(week), seat, rival)
    after.school.children[seat].defeats[rival]
      == if leaves(before, seat) or leaves(before, rival) {
        0
      } else if ends_the_year(before) {
        max(0, defeats - 1)
      } else {
        defeats
      }
  }
}

// Nobody plays a child whom they refused as the week began, or loses to anyone a fourth time.
pub spec fn refusals_are_respected(before: Game, week: Week) -> Bool {
  (every bout in bouts_of(week) { before.school.will_play(bout.winner, bout.loser) })
    and every seat: Seat, rival: Seat {
      before.school.children[seat].defeats[rival] + defeats_in(bouts_of(week), seat, rival) <= 3
    }
}

// The premises, prices and standing orders are as the shopkeeper left them. A tournament is over.
pub spec fn shop_stands(before: Game, after: Game) -> Bool {
  identical(after.shop, Shop { ..before.shop, till: after.shop.till, sponsorship: none })
}

// A week that ends in debt, or with fewer than eight playing, brings the shop's closing nearer.
pub spec fn bad_weeks_are_counted(before: Game, after: Game) -> Bool {
  is_quiet = after.school.seats_at(:marbles).size < 8
  after.week == before.week + 1
    and after.weeks_in_debt == (if after.shop.till < 0 { before.weeks_in_debt + 1 } else { 0 })
    and after.quiet_weeks == (if is_quiet { before.quiet_weeks + 1 } else { 0 })
}

// An edition gains a good week just when the week ends, after any summer, as a good one should.
pub spec fn good_weeks_are_counted(before: Game, after: Game) -> Bool {
  every edition: Edition {
    is_good = after.school.marbles.has_made(edition) and edition.is_widely_treasured(after.school)
    after.good_weeks_of(edition) == before.good_weeks_of(edition) + Int(is_good)
  }
}
