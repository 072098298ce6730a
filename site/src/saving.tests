import test_tabs { css, open_tab, wait }
import ./money { money }
import ./page_helpers {
  captions_shown, open_game, save_key, store_save, stored_game, stored_save, text_of,
}
import ./rules/decision { carry_out }
import ./rules/game { Game }
import ./rules/helpers { new_game_at }
import ./rules/shop { Jar, Sponsorship }
import ./rules/shopkeepers { play_carefully_until }
import ./saved { early_save_of, save_of }
import ./rules/kinds { Kind }

with test_tabs

test "a reload keeps the shop and the pace" {
  tab = open_tab("/")
  tab.click("Brisk")
  tab.click("Order 10 Peppermint for 80¢")
  tab.click("Raise Clay price")
  before = tab.screen()
  tab.reload()
  expect tab.screen() == before and text_of(tab, "#till") == "$4.20"
}

test "a reload in the middle of a week neither loses it nor plays it twice" {
  tab = open_tab("/")
  tab.click("Ring the bell")
  wait(3s)
  tab.reload()
  wait(1m)
  expect tab.is_visible("Week 2 of 12") and tab.is_visible("Ring the bell")
}

test "two tabs run the same shop, even while one of them is showing a week" {
  (first, second) = (open_tab("/"), open_tab("/"))
  first.click("Order 10 Peppermint for 80¢")
  second.click("Order 30 Clay for 60¢")
  expect text_of(first, "#till") == "$3.60"
  first.click("Ring the bell")
  second.click("Ring the bell")
  wait(1m)
  expect first.is_visible("Week 3 of 12") and text_of(first, ".count") == text_of(second, ".count")
}

test "starting over asks first, and works in the middle of a week" {
  tab = open_tab("/")
  tab.click("Order 10 Peppermint for 80¢")
  tab.click("Start over")
  tab.press("escape")
  expect text_of(tab, "#till") == "$4.20"
  tab.click("Ring the bell")
  tab.click("Start over")
  tab.click("Open a new shop")
  wait(1m)
  expect text_of(tab, "#till") == "$5.00" and tab.is_visible("Week 1 of 12")
}

test "a new shop isn't left with a prize that only the old one had" {
  tab = open_game(new_game_at(:emporium))
  tab.click("Playground")
  tab.type("Prize", "Galaxy")
  tab.click("Start over")
  tab.click("Open a new shop")
  tab.click("Playground")
  expect tab.value("Prize") == "cats_eye" and not tab.is_disabled("Sponsor it for 75¢")
}

test "a new shop's form has none of the old one's choices, though they stood in another drawer" {
  tab = open_game(Game(1))
  tab.click("Playground")
  tab.type("Tournament", "Beginners' Cup")
  tab.type("Prize", "Peppermint")
  for it in ["Best-of-three final", "Jars", "Start over", "Open a new shop", "Playground"] {
    tab.click(it)
  }

  expect tab.value("Tournament") == "open" and tab.value("Prize") == "cats_eye"
  expect not tab.is_checked("Best-of-three final")
}

test "however a new shop is opened, nothing of the old one is left on the page" {
  (tab, other) = (open_game(new_game_at(:emporium)), open_tab("/"))
  tab.click("Playground")
  tab.type("Tournament", "Beginners' Cup")
  tab.type("Prize", "Galaxy")
  tab.click("Children")
  tab.type("Find a child", "a")
  wait(1s)
  is_from_other_tab = each(false, true)
  if is_from_other_tab { tab.click(css(".pupil:has(.crown)")) }
  starter = if is_from_other_tab { other } else { tab }
  starter.click("Start over")
  starter.click("Open a new shop")
  shown = tab.screen()
  tab.reload()
  expect shown == tab.screen()
}

test "trying again in a tab that's out of date doesn't wipe the shop that has opened since" {
  tab = open_game(Game { ..Game(1), quiet_weeks: 3 })
  newer = save_of(Game { ..Game(2), week: 40 })
  store_save(tab, newer, is_heard: false)
  tab.click("Try again")
  expect tab.is_visible("Year 4 · Winter")
  tab.reload()
  expect tab.is_visible("Year 4 · Winter")
}

test "a save in which a child owes money is refused, and a new shop opens" {
  tab = open_tab("/")
  tab.click("Instant")
  tab.click("Ring the bell")
  saved = stored_save(tab)
  store_save(tab, saved.replace(`"purse":`, `"purse":-`))
  tab.reload()
  expect tab.is_visible("Week 1 of 12") and tab.count(css(".pupil")) == 60
}

test "a player whose save can't be read is told so, until they play on" {
  tab = open_game(Game { ..Game(1), week: 40 })
  expect tab.count(css("#unreadable")) == 0
  saved = stored_save(tab)
  damaged = saved.replace(`"premises":"counter"`, `"premises":"arcade"`)
  store_save(tab, damaged)
  tab.reload()
  expect text_of(tab, "#unreadable").starts_with("Your saved shop couldn't be read")
  expect stored_save(tab) == damaged
  tab.click("Raise Clay price")
  expect tab.count(css("#unreadable")) == 0 and tab.stored(:local, "{save_key}.unread") == damaged
}

test "a save that breaks any of its checks is reported, and never played" {
  var game = Game { ..Game(1), week: 40 }
  game.shop.sponsor(game.school.marbles, Sponsorship { cup: :open, prize: :clay })
  tab = open_game(game)
  saved = stored_save(tab)
  (sound, damaged) = each(
    (`"serial":2,`, `"serial":1,`),
    (`"purse":0`, `"purse":-1`),
    (`"defeats":[0,`, `"defeats":[4,`),
    (`"price":6`, `"price":0`),
    (`"ledger":[`, `"ledger":`),
  )
  store_save(tab, saved.replace(sound, damaged))
  tab.reload()
  expect tab.count(css("#unreadable")) == 1 and tab.is_visible("Week 1 of 12")
}

test "a save is refused if its tournament has no prize, or its ledger lacks a rate" {
  var game = Game { ..Game(1), week: 40 }
  game.shop.sponsor(game.school.marbles, Sponsorship { cup: :open, prize: :clay })
  tab = open_game(game)
  saved = stored_save(tab)
  (sound, damaged) =
    each((`"prize":"clay"`, `"prize":"peppermint"`), (`,60,60,60,60,60,60,60,60]`, "]"))
  store_save(tab, saved.replace(sound, damaged))
  tab.reload()
  expect tab.count(css("#unreadable")) == 1 and tab.is_enabled("Raise Clay price")
}

test "an early save keeps its receipt, and the next has its fee and all that's spent from then on" {
  var game = Game { ..Game(1), week: 1 }
  carry_out(edit game, :sponsor(Sponsorship { cup: :open, prize: :clay }))
  tab = open_game(Game(2))
  store_save(tab, early_save_of(game))
  tab.reload()
  expect text_of(tab, ".receipt dd") == "30¢ | 75¢ | −60¢ | 45¢"
  tab.click("Order 30 Clay for 60¢")
  tab.click("Ring the bell")
  carry_out(edit game, :order_box(:clay))
  _ = game.play_week()
  expect tab.texts(css(".receipt dd"))[1..] == ["−60¢", "−75¢", "−60¢", money(game.shop.till - 500)]
}

test "a shop in its sixth year is read back whole, and plays on as the rules say" {
  set_time_limit(120s)
  var game = Game(2)
  play_carefully_until(edit game, 66)
  tab = open_game(game)
  tab.click("Ring the bell")
  _ = game.play_week()
  expect text_of(tab, "#till") == money(game.shop.till)
  sizes = game.school.marbles.pouches().map(pouch => pouch.total()).filter(size => size > 0)
  expect tab.texts(css(".count")) == sizes.map(size => "{size}")
  tab.click("Raise Clay price")
  expect tab.value("Clay price") == "{game.shop.jar(:clay).price + 1}"
}

test "the game goes on when the browser has no room to save it" {
  tab = open_tab("/")
  tab.click("Instant")
  tab.set_storage_full(true)
  tab.click("Order 10 Peppermint for 80¢")
  expect text_of(tab, "#till") == "$4.20"
  for _ in 0..2 { tab.click("Ring the bell") }
  expect tab.is_visible("Week 3 of 12")
}

test "the page changes the game just as the rules do, through a summer and a reload" {
  var game = Game { ..Game(3), week: 10 }
  tab = open_game(game)
  for _ in 0..3 {
    tab.click("Order 30 Clay for 60¢")
    carry_out(edit game, :order_box(:clay))
    tab.click("Ring the bell")
    _ = game.play_week()
    if tab.count(css("dialog")) > 0 { tab.press("escape") }
    tab.reload()
    expect stored_game(tab) == game
  }
}

// The release before editions wrote this, at an emporium whose summer dialog hadn't been read.
const save_before_editions: Str = embed "save_before_editions.json"

test "a save from before editions keeps its marbles, sightings, jars, ledger and dialog, and offers Moonstone" {
  tab = open_game(Game(1))
  store_save(tab, save_before_editions)
  tab.reload()
  expect tab.has_text(css("dialog"), "taken 94 marbles with them. Rafi had the most, with 36.")
  tab.click("Begin year 2")
  tab.reload()
  expect text_of(tab, "#till, #jar-dragon :is(.stock, .sold)") == "$16.20 | 12 | 8 just sold"
  game = stored_game(tab)
  expect game.shop.jar(:dragon) == Jar { price: 25, is_kept_stocked: true }
  expect game.shop.jar(:clay) == Jar { price: 6, offer: 3 }
  kinds = [Kind.clay, :cats_eye, :dragon]
  pouches = game.school.marbles.pouches()
  expect kinds.map(kind => pouches.sum(pouch => Int(pouch.of(kind)))) == [196, 53, 3]
  seen = game.school.children.map(child => child.seen)
  expect kinds.map(kind => seen.sum(tally => Int(tally.of(kind)))) == [3854, 1374, 45]
  expect seen.sum(tally => tally.total()) == 3854 + 1374 + 45
  expect game.ledger.map(entry => (entry.till, entry.rates[1]))
    == [(500, 24), (1970, 21), (1620, 22)]
  tab.click("Editions")
  tab.click("Commission Moonstone for $6.00")
  tab.click("Ring the bell")
  tab.click("Ledger")
  expect tab.count(css("polyline.rate")) == 10 and tab.is_visible("Week 2 of 12")
}

// The cup is as the release before best-of-three finals saved it, and the outcome is that
// release's.
test "a cup that was sponsored in an old save has a final of one game, and no score" {
  tab = open_game(Game(2))
  unsponsored = `"bag_kind":"clay"}`
  sponsored = `"bag_kind":"clay","sponsorship":{"cup":"open","prize":"cats_eye"}}`
  store_save(tab, save_of(Game(1)).replace(unsponsored, sponsored))
  tab.reload()
  tab.click("Playground")
  expect text_of(tab, "#poster") == "Open Cup this week. The prize: one Cat's Eye."
  tab.click("Watch")
  tab.click("Ring the bell")
  expect captions_shown(tab)[5..] == [
    "Open Cup: the first round",
    "Open Cup: the semifinals",
    "Open Cup: the final",
    "Zeke wins the Open Cup!",
  ]
  expect tab.is_visible("Zeke won the Open Cup, and your Cat's Eye.")
}
