// The saves of earlier releases still open.
import test_tabs { css }
import ./money { money }
import ./page_helpers { captions_shown, open_game, store_save, stored_game, text_of }
import ./rules/decision { carry_out }
import ./rules/game { Game }
import ./rules/kinds { Kind }
import ./rules/shop { Jar, Sponsorship }
import ./saved { early_save_of, save_of }

with test_tabs

test "an early save keeps its receipt, and the next has its fee and all that's spent from then on" {
  var game = Game { ..Game(1), week: 1 }
  carry_out(edit game, :sponsor(Sponsorship { cup: :open, prize: :clay }))
  tab = open_game(Game(2))
  store_save(tab, early_save_of(game))
  tab.reload()
  expect text_of(tab, ".receipt dd") == "30¢ | 75¢ | −60¢ | 45¢"
  tab.click("Order 30 Clay for 60¢")
  tab.click("Ring the bell")
  carry_out(edit game, :order_box(:clay))
  _ = game.play_week()
  expect tab.texts(css(".receipt dd"))[1..] == ["−60¢", "−75¢", "−60¢", money(game.shop.till - 500)]
}

// The release before editions wrote this, at an emporium whose summer dialog hadn't been read.
const save_before_editions: Str = embed "save_before_editions.json"

test "a save from before editions keeps its marbles, sightings, jars, ledger and dialog, and offers Moonstone" {
  tab = open_game(Game(1))
  store_save(tab, save_before_editions)
  tab.reload()
  expect tab.has_text(css("dialog"), "taken 94 marbles with them. Rafi had the most, with 36.")
  tab.click("Begin year 2")
  tab.reload()
  expect text_of(tab, "#till, #jar-dragon :is(.stock, .sold)") == "$16.20 | 12 | 8 just sold"
  game = stored_game(tab)
  expect game.shop.jar(:dragon) == Jar { price: 25, is_kept_stocked: true }
  expect game.shop.jar(:clay) == Jar { price: 6, offer: 3 }
  kinds = [Kind.clay, :cats_eye, :dragon]
  pouches = game.school.marbles.pouches()
  expect kinds.map(kind => pouches.sum(pouch => Int(pouch.of(kind)))) == [196, 53, 3]
  seen = game.school.children.map(child => child.seen)
  expect kinds.map(kind => seen.sum(tally => Int(tally.of(kind)))) == [3854, 1374, 45]
  expect seen.sum(tally => tally.total()) == 3854 + 1374 + 45
  expect game.ledger.map(entry => (entry.till, entry.rates[1]))
    == [(500, 24), (1970, 21), (1620, 22)]
  tab.click("Editions")
  tab.click("Commission Moonstone for $6.00")
  tab.click("Ring the bell")
  tab.click("Ledger")
  expect tab.count(css("polyline.rate")) == 10 and tab.is_visible("Week 2 of 12")
}

// The cup is as the release before best-of-three finals saved it, and the outcome is that
// release's.
test "a cup that was sponsored in an old save has a final of one game, and no score" {
  tab = open_game(Game(2))
  unsponsored = `"bag_kind":"clay"}`
  sponsored = `"bag_kind":"clay","sponsorship":{"cup":"open","prize":"cats_eye"}}`
  store_save(tab, save_of(Game(1)).replace(unsponsored, sponsored))
  tab.reload()
  tab.click("Playground")
  expect text_of(tab, "#poster") == "Open Cup this week. The prize: one Cat's Eye."
  tab.click("Watch")
  tab.click("Ring the bell")
  expect captions_shown(tab)[5..] == [
    "Open Cup: the first round",
    "Open Cup: the semifinals",
    "Open Cup: the final",
    "Zeke wins the Open Cup!",
  ]
  expect tab.is_visible("Zeke won the Open Cup, and your Cat's Eye.")
}
