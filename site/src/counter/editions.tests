import test_tabs { BrowserTab, css }
import ../page_helpers { open_game, store_save, stored_game, tab_names, tab_to, text_of }
import ../rules/game { Game }
import ../rules/helpers {
  game_before_cass_leaves, game_with_editions, give, give_moonstones, new_game_at,
}
import ../rules/shop { Jar, Premises }
import ../saved { save_of }

with test_tabs

const commission_moonstone = "Commission Moonstone for $6.00"

fn open_editions(premises: Premises, till: Int) -> BrowserTab {
  tab = open_game(new_game_at(premises, till: till, week: 13))
  tab.click("Editions")
  tab
}

test "the tab says why an edition can't be commissioned" {
  (premises, till, reason) = each(
    (Premises.window, 5000, "Moonstone needs the Marble Parlor."),
    (Premises.parlor, 599, "You can't afford Moonstone yet."),
  )
  tab = open_editions(premises, till)
  expect text_of(tab, "#why-not") == reason and tab.is_disabled(commission_moonstone)
  expect tab.texts(css(".counter small")) == [
    "$6.00 · Marble Parlor · 2 good weeks",
    "$12.00 · Marble Parlor · 3 good weeks",
    "$18.00 · Marble Parlor · 4 good weeks",
    "$24.00 · Marble Emporium · 5 good weeks",
    "$30.00 · Marble Emporium · 6 good weeks",
    "$36.00 · Marble Emporium · 7 good weeks",
  ]
}

test "the tab lists the next edition first, and names the premises, the year and the money in turn" {
  (premises, edition_year, reason) = each(
    (Premises.parlor, 1, "Harlequin needs the Marble Emporium."),
    (Premises.emporium, 1, "You've had this year's edition. Harlequin has to wait until year 2."),
    (Premises.emporium, 0, "You can't afford Harlequin yet."),
  )
  var game = Game { ..game_with_editions(:sea_glass, 1), edition_year }
  (game.shop.premises, game.shop.till) = (premises, 0)
  tab = open_game(game)
  tab.click("Editions")
  expect text_of(tab, "#why-not") == reason
  expect text_of(tab, ".counter h3")
    == "Harlequin | Sea Glass | Firefly | Moonstone | Comet | Phoenix"

  // The shop's window has no jar for an edition.
  expect tab.count(css(".shop-jar")) == premises.jar_count
}

test "a commission brings a jar that can't be restocked, a prize, and a line on the receipt" {
  tab = open_editions(:parlor, 600)
  tab.click(commission_moonstone)
  expect text_of(tab, "#till") == "0¢"
  expect text_of(tab, "#why-not")
    == "You've had this year's edition. Firefly has to wait until year 3."
  expect tab.texts(css("#edition-moonstone li"))
    == List.filled_by(24, at => "No. {at + 1} In the shop")
  tab.click("Jars")
  expect text_of(tab, "#jar-moonstone :is(.stock, .rate strong)") == "24 | 60¢"
  expect tab.value("Moonstone price") == "60"
  restocking = ":is(button[aria-label^=Order], [type=checkbox])"
  expect tab.count(css("#jar-clay {restocking}")) == 2
    and tab.count(css("#jar-moonstone {restocking}")) == 0
  tab.click("Playground")
  expect text_of(tab, "[aria-label=Prize] option").ends_with("Galaxy | Moonstone")
  expect text_of(tab, "[aria-label='Marbles for the bags'] option").ends_with("Galaxy")
  tab.reload()
  tab.click("Ring the bell")
  expect tab.texts(css(".receipt dt"))[1..] == ["Edition", "Rent", "For the week"]
  expect tab.texts(css(".receipt dd"))[1..]
    == ["−$6.00", "−$2.00", money(stored_game(tab).shop.till - 600)]
}

test "the keyboard alone can commission an edition and open an owner's card" {
  set_time_limit(120s)
  var game = game_with_editions(:moonstone, 1)
  give_moonstones(edit game.school, 4, [2])
  tab = open_game(game)
  tab_to(tab, "Jars")
  tab.press("left")
  tab_to(tab, "Commission Firefly for $12.00")
  tab.press("enter")
  expect text_of(tab, "#till") == "$188.00" and tab.is_focused(css("#edition-firefly"))
  tab_to(tab, "Child 4")
  tab.press("enter")
  expect text_of(tab, "dialog :is(h2, .numbers)") == "Child 4 | No. 2"
}

test "an edition's price and offer are set like any other's" {
  var game = game_with_editions(:phoenix, 1)
  (tab, kind) = (open_game(game), each(Edition.all).kind)
  tab.type("{kind.label} price", "55")
  tab.click("Buybacks")
  tab.type("{kind.label} offer", "40")
  tab.press("enter")
  game.shop.jar(kind) = Jar { price: 55, offer: 40 }
  expect stored_game(tab).shop == game.shop
}

test "a tab that's out of date doesn't pay for the edition after the one that it shows" {
  tab = open_editions(:parlor, 600)
  newer = game_with_editions(:moonstone, 30)
  store_save(tab, save_of(newer), is_heard: false)
  tab.click(commission_moonstone)
  expect stored_game(tab) == newer
}

test "the tab follows each number, and remembers a leaver's for years" {
  set_time_limit(120s)
  (does_another_leave, owners, outcome) = each((false, 14, "Classic"), (true, 13, "Lost"))
  var game = game_before_cass_leaves(does_another_leave)
  tab = open_game(game)
  tab.click("Editions")
  expect text_of(tab, ".standing") == "1 of 2 good weeks"
  expect tab.texts(css("#edition-moonstone li"))[9..11] == ["No. 10 Cass", "No. 11 Child 1"]
  for weeks in [1, 36] {
    for _ in 0..weeks { _ = game.play_week() }
    store_save(tab, save_of(game))
    expect text_of(tab, ".standing") == outcome
    expect tab.texts(css("#edition-moonstone li")).filter(place => place.ends_with("Cass"))
      == List.filled_by(10, at => "No. {at + 1} Left with Cass")
    if weeks == 1 {
      expect text_of(tab, "#edition-moonstone small")
        == "Worth 36¢ (Treasure) · {owners} children own one"
    }
  }
}

test "during a week or after closing, there's no commission, but an owner's card opens" {
  (quiet_weeks, reason) = each((0, "Wait until the week is over."), (3, "The shop has closed."))
  var game = Game { ..game_with_editions(:moonstone, 1), quiet_weeks }
  give_moonstones(edit game.school, 4, [2])
  tab = open_game(game)
  tab.click("Editions")
  tab.click("Watch")
  if quiet_weeks == 0 { tab.click("Ring the bell") }
  expect text_of(tab, "#why-not") == reason and tab.is_disabled("Commission Firefly for $12.00")
  tab.click(css("#edition-moonstone button"))
  expect text_of(tab, "dialog h2") == "Child 4"
}

test "until it's commissioned, an edition is in no other tab" {
  var game = game_with_editions(:moonstone, 1)
  game.shop.till = 500
  tab = open_game(game)
  tab.click("Ring the bell")
  for name in tab_names {
    tab.click(name)
    expect tab.has_text(css("body"), "Firefly") == (name == "Editions")
  }
}

test "with all six editions, the rosettes are on the shop, and no tab or card is cut off" {
  set_time_limit(120s)
  var game = Game { ..game_with_editions(:phoenix, 1), good_weeks: [7; 6] }
  give(edit game.school, 0, :firefly, 24)
  game.school.marbles.carry_off(0, "Carmen")
  give(edit game.school, 0, :harlequin, 24)
  tab = open_game(game)
  for width in [1366, 390] {
    tab.resize(width, 768)
    (wall, rosettes) = (tab.bounding_box(css(".shop-wall")), tab.bounding_boxes(css(".rosette")))
    expect rosettes.size == 6
    for box in rosettes {
      expect box.overlaps(wall) and wall.x < box.x and box.x + box.width < wall.x + wall.width
      expect not box.overlaps(tab.bounding_box(css(".sign")))
    }

    for name in ["Jars", "Buybacks", "Playground", "Who owns what", "Editions"] {
      tab.click(name)
      for part in ["html", ".counter", ".counter [role=tablist]"] {
        expect not tab.overflows_horizontally(css(part))
      }
    }

    tab.click(css("#edition-harlequin li:first-child button"))
    expect not tab.overflows_horizontally(css("dialog"))
    tab.click("Close")
  }
}
