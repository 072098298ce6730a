// The text that the browser would keep for this game.
pub fn save_of(game: Game) -> Text { json.encode(Saved { game }) }
