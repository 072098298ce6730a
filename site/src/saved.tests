import ./rules/shop { Premises }

// The text that the browser would keep for this game.
pub fn save_of(game: Game) -> Text { json.encode(Saved { game }) }

// The same, with this milestone still to be read.
pub fn save_at(game: Game, milestone: Milestone) -> Text { json.encode(Saved { game, milestone }) }

// The same as an earlier release wrote it, with a report that has only the fields of that time.
pub fn early_save_of(game: Game) -> Text {
  sold = `"sold":{"counts":[5,0,0,0,0,0,0,0,0,0]}`
  sums = `"takings":30,"refund":75,"buybacks":0,"restocking":0,"rent":60`
  unclosed = save_of(game).strip_suffix("}") else panic("a save is an object")
  unclosed + `,"last_week":{` + sold + "," + sums + `,"stories":[]}}`
}

type Plans = List<List<Decision>> where it.size <= 3

test "whatever is decided, a receipt is the change in the till since the week before ended" (
  seed: u32,
  premises: Premises,
  till: i16,
  plans: Plans,
) {
  set_time_limit(120s)
  var game = Game(seed)
  (game.shop.premises, game.shop.till) = (premises, till)
  var saved = Saved { game }
  for plan in plans {
    till_before = saved.game.shop.till
    for decision in plan { saved.decide(decision) }
    saved = json.decode<Saved>(json.encode(saved))
    _ = saved.play_week()
    expect saved.last_week?.receipt().net() == saved.game.shop.till - till_before
  }
}
