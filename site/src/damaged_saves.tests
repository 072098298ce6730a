// What the page does with a save that it can't read.
import test_tabs { css, open_tab }
import ./page_helpers { open_game, save_key, store_save, stored_save, text_of }
import ./rules/game { Game }
import ./rules/shop { Sponsorship }

with test_tabs

test "a save in which a child owes money is refused, and a new shop opens" {
  tab = open_tab("/")
  tab.click("Instant")
  tab.click("Ring the bell")
  saved = stored_save(tab)
  store_save(tab, saved.replace(`"purse":`, `"purse":-`))
  tab.reload()
  expect tab.is_visible("Week 1 of 12") and tab.count(css(".pupil")) == 60
}

test "a player whose save can't be read is told so, until they play on" {
  tab = open_game(Game { ..Game(1), week: 40 })
  expect tab.count(css("#unreadable")) == 0
  saved = stored_save(tab)
  damaged = saved.replace(`"premises":"counter"`, `"premises":"arcade"`)
  store_save(tab, damaged)
  tab.reload()
  expect text_of(tab, "#unreadable").starts_with("Your saved shop couldn't be read")
  expect stored_save(tab) == damaged
  tab.click("Raise Clay price")
  expect tab.count(css("#unreadable")) == 0 and tab.stored(:local, "{save_key}.unread") == damaged
}

test "a save that breaks any of its checks is reported, and never played" {
  var game = Game { ..Game(1), week: 40 }
  game.shop.sponsor(game.school.marbles, Sponsorship { cup: :open, prize: :clay })
  tab = open_game(game)
  saved = stored_save(tab)
  (sound, damaged) = each(
    (`"serial":2,`, `"serial":1,`),
    (`"purse":0`, `"purse":-1`),
    (`"defeats":[0,`, `"defeats":[4,`),
    (`"price":6`, `"price":0`),
    (`"ledger":[`, `"ledger":`),
    // The tournament has no prize, and the ledger lacks some rates.
    (`"prize":"clay"`, `"prize":"peppermint"`),
    (`,60,60,60,60,60,60,60,60]`, "]"),
  )
  store_save(tab, saved.replace(sound, damaged))
  tab.reload()
  expect tab.count(css("#unreadable")) == 1 and tab.is_visible("Week 1 of 12")
  expect tab.is_enabled("Raise Clay price")
}
