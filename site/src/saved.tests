import ./rules/shop { Premises }

// The text that the browser would keep for this game.
pub fn save_of(game: Game) -> Text { json.encode(Saved { game }) }

type Plans = List<List<Decision>> where it.size <= 3

test "whatever is decided, a receipt is the change in the till since the week before ended" (
  seed: u32,
  premises: Premises,
  till: i16,
  plans: Plans,
) {
  set_time_limit(120s)
  var game = Game(seed)
  (game.shop.premises, game.shop.till) = (premises, till)
  var saved = Saved { game }
  for plan in plans {
    till_before = saved.game.shop.till
    for decision in plan { saved.decide(decision) }
    saved = json.decode<Saved>(json.encode(saved))
    _ = saved.play_week()
    expect saved.last_week?.net() == saved.game.shop.till - till_before
  }
}
