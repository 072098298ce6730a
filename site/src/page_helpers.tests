// What the tests of the page share.
import json
import test_tabs { BrowserTab, css, open_tab, wait }
import ./rules/game { Game }
import ./saved { Saved, save_of }

// It's written out again here, since a page that changed its key would lose every save.
pub const save_key = "marble-shop"

// The counter's tabs and the records', but for "Last week", which shows until "Children" is chosen.
pub const tab_names: [Str] = [
  "Buybacks", "Playground", "Grow", "Editions", "Jars", "Children", "Who owns what", "Ledger",
]

pub fn text_of(tab: BrowserTab, selector: Str) -> Text { tab.texts(css(selector)).join(" | ") }

// Opens the page with this game saved in it, at the instant pace.
pub fn open_game(game: Game) -> BrowserTab {
  tab = open_tab("/")
  store_save(tab, save_of(game))
  tab.click("Instant")
  tab
}

// Replaces the save, as another window would. If that isn't heard, the tab is left out of date.
pub fn store_save(tab: BrowserTab, save: Str, is_heard: Bool = true) {
  tab.store(:local, save_key, save, is_heard: is_heard)
}

pub fn stored_save(tab: BrowserTab) -> Text {
  tab.stored(:local, save_key) else panic("the game should be saved")
}

pub fn stored_game(tab: BrowserTab) -> Game { json.decode<Saved>(stored_save(tab)).game }

// Watches the week that has just begun to its end, and returns each scene's caption.
pub fn captions_shown(tab: BrowserTab) -> List<Text> {
  var captions = List<Text>()
  wait(100ms)
  while tab.is_visible("Skip ahead") {
    captions.push(text_of(tab, "#caption"))
    wait(2200ms)
  }

  captions
}

pub fn tab_to(tab: BrowserTab, target: Str) {
  for _ in 0..100 {
    if tab.is_focused(target) { return }
    tab.press("tab")
  }

  panic("the keyboard can't reach {target}")
}
