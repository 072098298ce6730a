import json
import test_tabs { BrowserTab, css, open_tab, wait }
import ./rules/game { Game }
import ./saved { Saved, save_of }

pub fn text_of(tab: BrowserTab, selector: Str) -> Text { tab.texts(css(selector)).join(" | ") }

// Opens the page with this game saved in it, at the instant pace.
pub fn open_game(game: Game) -> BrowserTab {
  tab = open_tab("/")
  tab.store(:local, "marble-shop", save_of(game))
  tab.click("Instant")
  tab
}

pub fn stored_game(tab: BrowserTab) -> Game {
  json.decode<Saved>(tab.stored(:local, "marble-shop") else panic("the game should be saved")).game
}

// Watches the week that has just begun to its end, and returns each scene's caption.
pub fn captions_shown(tab: BrowserTab) -> List<Text> {
  var captions = List<Text>()
  wait(100ms)
  while tab.is_visible("Skip ahead") {
    captions.push(text_of(tab, "#caption"))
    wait(2200ms)
  }

  captions
}

pub fn tab_to(tab: BrowserTab, target: Str) {
  for _ in 0..100 {
    if tab.is_focused(target) { return }
    tab.press("tab")
  }

  panic("the keyboard can't reach {target}")
}
