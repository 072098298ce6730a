// The shop's receipt for a week: where each sum comes from, and the line that it goes on. The sums
// are in cents.
import ../rules/decision { Decision }
import ../rules/game { Week }
import ../rules/kinds { Tally }
import ../rules/shop { Shop }

// What the shopkeeper has paid for good between one week and the next.
pub data Spending { boxes: Int = 0, moving: Int = 0, edition: Int = 0 }

pub fn Spending.add(edit self, decision: Decision, cents: Int) {
  match decision {
    :order_box(_) => @boxes += cents
    :expand => @moving += cents
    :commission(_) => @edition += cents

    // A cup can still be called off, so its fee is counted only when the bell rings.
    :sponsor(_) | :call_off_tournament => {}
    :set_price(_, _)
      | :set_offer(_, _)
      | :keep_stocked(_, _)
      | :set_bags(_)
      | :set_bag_kind(_) => {}
  }
}

pub data Receipt {
  sold: Tally,
  takings: Int,
  spent: Spending = Spending {},
  // The fee for a tournament that was still on when the bell rang.
  fee: Int = 0,
  // The fee for a tournament that wasn't held.
  refund: Int = 0,
  buybacks: Int,
  restocking: Int,
  rent: Int,
}

// The shop is as it was when the bell rang.
pub fn Receipt.new(spent: Spending, shop: Shop, week: Week) -> Receipt {
  Receipt {
    sold: week.morning.sold(),
    takings: week.morning.takings(),
    spent,
    fee: shop.fee_paid(),
    refund: if week.tournament is none { shop.fee_paid() } else { 0 },
    buybacks: week.morning.buybacks.sum(trade => Int(trade.cents)),
    restocking: week.restocking,
    rent: shop.premises.rent,
  }
}

pub fn Receipt.net(self) -> Int {
  spent = @spent.boxes + @spent.moving + @spent.edition
  @takings + @refund - spent - @fee - @buybacks - @restocking - @rent
}

// What left the till is negative.
pub data Line { label: Text, cents: Int }

pub fn Receipt.lines(self) -> List<Line> {
  lines: List<Line?> = [
    Line { label: "{@sold.total()} sold", cents: @takings },
    if_paid("Boxes ordered", @spent.boxes),
    if_paid("Moving", @spent.moving),
    if_paid("Edition", @spent.edition),
    if_paid("Tournament fee", @fee),
    if_received("Fee refunded", @refund),
    if_paid("Buybacks", @buybacks),
    if_paid("Restocking", @restocking),
    Line { label: "Rent", cents: -@rent },
    Line { label: "For the week", cents: @net() },
  ]

  lines.filter_map(line => line)
}

fn if_paid(label: Str, cents: Int) -> Line? {
  if cents > 0 { Line { label, cents: -cents } } else { none }
}

fn if_received(label: Str, cents: Int) -> Line? {
  if cents > 0 { Line { label, cents } } else { none }
}
