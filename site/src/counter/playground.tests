import test_tabs { BrowserTab, becomes_true, css, open_tab, wait }
import ../page_helpers { captions_shown, open_game, stored_game, tab_to, text_of }
import ../rules/cup_helpers { game_before_a_final }
import ../rules/game { Game }
import ../rules/helpers { bored_game, game_with_editions, give, remake_child, show_everyone }
import ../rules/shop { Jar, Premises }

with test_tabs

const sponsor_it = "Sponsor it for 75¢"
const best_of_three = "Best-of-three final"

fn open_playground(game: Game) -> BrowserTab {
  tab = open_game(game)
  tab.click("Playground")
  tab
}

test "the bags go to the children who were named, and a short jar is pointed out" {
  tab = open_tab("/")
  tab.click("Playground")
  tab.type("bags a week", "6")
  tab.press("enter")
  promise = text_of(tab, "#bag-takers")
  expect promise.split(',').list().size == 5
    and promise.ends_with("You need 36 Clay to fill 6 bags.")
  tab.click("Ring the bell")
  expect tab.count(css(".gift")) == 5
}

test "a bag holds six of the kind that was chosen, and the bags can be stopped" {
  (premises, kind) = each((Premises.shelves, Kind.bluebottle), (Premises.emporium, Kind.dragon))
  var game = bored_game()
  game.shop.premises = premises
  game.shop.jar(kind).price = 99
  for stocked in [Kind.clay, kind] { game.school.marbles.deliver(stocked, 20) }
  game.shop.jar(:clay).price = 99
  tab = open_game(game)
  tab.click("Playground")
  tab.type("Marbles for the bags", kind.label)
  for button in ["Raise bags a week", "Lower bags a week"] {
    tab.click(button)
    tab.click("Ring the bell")
    given = stored_game(tab).school.marbles.all.filter(marble => marble.owner != :shop)
    expect given.size == 6
      and given.all(marble => marble.kind == kind and marble.owner == :child(0))
  }
}

// The shop has this much Clay, and gives this many bags of it. Nobody has a marble.
fn game_with_bags(clay: Size, bags: Int) -> Game {
  var game = bored_game(week: 1)
  game.school.marbles.deliver(:clay, clay)
  game.shop.bags_a_week = bags
  game
}

test "the gossip names four who got a bag, or else three and counts the others" {
  (bags, names) = each((4, "Ada, Bea, Cass and Dev"), (5, "Ada, Bea, Cass and 2 others"))
  var game = game_with_bags(30, bags)
  for seat, name in ["Ada", "Bea", "Cass", "Dev", "Eli"] {
    remake_child(edit game.school, seat, name: name)
  }

  tab = open_game(game)
  tab.click("Ring the bell")
  expect tab.texts(css(".stories li")).last() == "{names} dropped the rope for a beginner bag."
}

test "when everyone has a marble, the tab says so and no bag is filled" {
  var game = game_with_bags(30, 2)
  for seat in 0..60 { give(edit game.school, seat, :clay, 1) }
  tab = open_playground(game)
  expect text_of(tab, "#bag-takers") == "Everyone has marbles just now."
  tab.click("Ring the bell")
  tab.click("Jars")
  expect text_of(tab, "#jar-clay .stock") == "30"
}

test "a jar that's too short for a bag is Aunt Win's advice, unless an offer is above the price" {
  more_clay = "60 children have no marbles, and few of them will come in by themselves. Order more Clay for the bags."
  (offer, advice) = each(
    (0, more_clay),
    (60, more_clay),
    (61, "You're offering more for Clay than you sell it for."),
  )
  var game = game_with_bags(5, 1)
  game.shop.jar(:clay) = Jar { price: 60, offer }
  tab = open_playground(game)
  expect text_of(tab, "#bag-takers") == "You need 6 Clay to fill 1 bag."
  expect text_of(tab, "#advice") == advice
}

test "a tournament sets its prize aside, and calling it off gives everything back" {
  tab = open_tab("/")
  tab.click("Playground")
  tab.click(sponsor_it)
  expect text_of(tab, "#poster") == "Open Cup this week. The prize: one Cat's Eye."
  tab.click("Jars")
  expect text_of(tab, ".stock") == "30 | 19 | 0" and text_of(tab, "#till") == "$4.25"
  tab.click("Playground")
  tab.click("Call it off")
  tab.click("Jars")
  expect text_of(tab, ".stock") == "30 | 20 | 0" and text_of(tab, "#till") == "$5.00"
}

test "a tournament needs its prize, is played out, and is less fun the week after" {
  tab = open_tab("/")
  tab.click("Playground")
  tab.type("Prize", "Peppermint")
  expect tab.is_disabled(sponsor_it) and tab.is_visible("That jar is empty.")
  tab.click("Jars")
  tab.click("Order 30 Clay for 60¢")
  tab.type("Clay price", "99")
  tab.click("Playground")
  tab.type("Tournament", "Beginners' Cup")
  tab.type("Prize", "Clay")
  entrants = text_of(tab, "#entrants")
  tab.click(sponsor_it)
  tab.click("Ring the bell")
  expect becomes_true(30s, () => tab.has_text(css("#caption"), "wins the Beginners' Cup!"))
  expect entrants.contains(text_of(tab, "#caption").cut(' ').0)
  wait(3s)
  tab.type("Prize", "Clay")
  expect tab.is_visible("It will stir them less so soon.")
}

test "the prize starts as the best marble that isn't an edition, but an edition can be chosen" {
  var game = game_with_editions(:moonstone, 1)
  for (kind, sightings) in [(Kind.clay, 132), (Kind.galaxy, 12)] {
    game.school.marbles.deliver(kind, 1)
    show_everyone(edit game.school, kind, sightings)
  }

  expect [Kind.moonstone, :galaxy, :clay].map(kind => game.school.going_rate(kind)) == [60, 30, 5]
  tab = open_playground(game)
  expect tab.value("Prize") == "galaxy"
  tab.type("Prize", "Moonstone")
  tab.click(sponsor_it)
  expect text_of(tab, "#poster") == "Open Cup this week. The prize: one Moonstone."
}

test "with only an edition in stock, the prize starts as Clay, whose jar is empty" {
  tab = open_playground(game_with_editions(:moonstone, 1))
  expect tab.value("Prize") == "clay"
  expect tab.is_visible("That jar is empty.") and tab.is_disabled(sponsor_it)
}

test "the keyboard alone sponsors a best-of-three final, which outlasts a reload and can be called off" {
  set_time_limit(120s)
  tab = open_game(Game(1))
  tab_to(tab, "Jars")
  for _ in 0..2 { tab.press("right") }
  tab_to(tab, best_of_three)
  expect not tab.is_checked(best_of_three) and text_of(tab, "#till") == "$5.00"
  tab.press("space")
  tab_to(tab, sponsor_it)
  tab.press("enter")
  poster = "Open Cup this week. The prize: one Cat's Eye. The final is the best of three."
  expect text_of(tab, "#poster") == poster and text_of(tab, "#till") == "$4.25"
  tab.reload()
  tab.click("Playground")
  expect text_of(tab, "#poster") == poster and text_of(tab, "#till") == "$4.25"
  tab.click("Call it off")
  expect text_of(tab, "#till") == "$5.00" and not tab.is_checked(best_of_three)
}

test "the box decides the final of either cup, and can be unticked again" {
  cup = each(Cup.all)
  (clicks, stages) = each((1, "the final, game 1 | the final, game 2"), (2, "the final"))
  tab = open_playground(game_before_a_final(:ada_ada))
  tab.click("Call it off")
  tab.type("Tournament", cup.label)
  for _ in 0..clicks { tab.click(best_of_three) }
  tab.click(sponsor_it)
  tab.click("Watch")
  tab.click("Ring the bell")
  expect captions_shown(tab).filter_map(it => it.strip_prefix("{cup.label}: ")).join(" | ")
    == stages
}

// The form's cup and prize, and whether its box is ticked.
fn choices(tab: BrowserTab) -> (Text, Text, Bool) {
  (tab.value("Tournament"), tab.value("Prize"), tab.is_checked(best_of_three))
}

test "the form's choices stand while a box is ordered, until the cup is sponsored" {
  tab = open_playground(Game(1))
  tab.type("Tournament", "Beginners' Cup")
  tab.type("Prize", "Peppermint")
  tab.click(best_of_three)
  expect tab.is_visible("That jar is empty.")
  tab.click("Jars")
  tab.click("Order 10 Peppermint for 80¢")
  tab.click("Playground")
  expect choices(tab) == ("beginners", "peppermint", true)
  tab.click(sponsor_it)
  expect text_of(tab, "#till") == "$3.45"
  expect text_of(tab, "#poster")
    == "Beginners' Cup this week. The prize: one Peppermint. The final is the best of three."
  tab.click("Ring the bell")
  expect choices(tab) == ("open", "clay", false)
}

type FirstKind = Kind where it is :clay | :cats_eye | :peppermint

type Step =
  | choose_cup(Cup)
  | choose_prize(FirstKind)
  | tick
  | order_peppermint
  | play_week
  | sponsor_and_call_off
  | sponsor_in_another_window
  | reload
  | start_over

type Steps = List<Step> where it.size <= 5

// What the shopkeeper has last set.
data Wishes { cup: Cup = :open, prize: Kind? = none, is_ticked: Bool = false }

fn Wishes.plan(self, game: Game) -> Sponsorship {
  best = game.shop.stock(game.school.marbles).kinds().max_by(kind => game.school.going_rate(kind))
  Sponsorship { cup: @cup, prize: @prize else best else Kind.clay, is_best_of_three: @is_ticked }
}

// Each step begins and ends at the form.
fn follow(tab: BrowserTab, step: Step, edit wishes: Wishes) {
  match step {
    :choose_cup(cup) => {
      tab.type("Tournament", cup.label)
      wishes.cup = cup
    }
    :choose_prize(kind) => if tab.value("Prize") != kind.name {
      tab.type("Prize", kind.label)
      wishes.prize = kind
    }
    :tick => {
      tab.click(best_of_three)
      wishes.is_ticked = not wishes.is_ticked
    }
    :order_peppermint => for it in ["Jars", "Order 10 Peppermint for 80¢", "Playground"] {
      tab.click(it)
    }
    :play_week => for it in ["Grow", "Ring the bell", "Playground"] { tab.click(it) }
    :sponsor_and_call_off => if tab.is_enabled(sponsor_it) {
      plan = wishes.plan(stored_game(tab))
      tab.click(sponsor_it)
      expect stored_game(tab).shop.sponsorship == plan
      tab.click("Call it off")
      wishes = Wishes {}
    }
    :sponsor_in_another_window => {
      tab.click("Jars")
      window = open_tab("/")
      for it in ["Order 30 Clay for 60¢", "Playground", sponsor_it, "Call it off"] {
        window.click(it)
      }

      window.close()
      tab.click("Playground")
      wishes = Wishes {}
    }
    :reload => {
      tab.reload()
      tab.click("Playground")
      wishes = Wishes {}
    }
    :start_over => {
      for it in ["Start over", "Open a new shop", "Playground"] { tab.click(it) }
      wishes = Wishes {}
    }
  }
}

test "whatever comes between, the form shows what was last set, and that's the cup that's sponsored" (
  cup: Cup,
  prize: FirstKind,
  steps: Steps,
) {
  set_time_limit(120s)
  tab = open_playground(Game(1))
  var wishes = Wishes {}
  for step in [Step.choose_cup(cup), :choose_prize(prize), :tick]
      + steps
      + [:sponsor_and_call_off] {
    follow(tab, step, edit wishes)
    plan = wishes.plan(stored_game(tab))
    expect choices(tab) == (plan.cup.name, plan.prize.name, plan.is_best_of_three)
  }
}

test "nothing in the form or the poster is cut off, on a laptop or a phone" {
  set_time_limit(120s)
  var game = game_with_editions(:phoenix, 1)
  game.school.marbles.deliver(:dragon, 1)
  tab = open_playground(game)
  for width in [1366, 390] {
    tab.resize(width, 768)
    tab.type("Tournament", "Beginners' Cup")
    tab.click(best_of_three)
    for button in [sponsor_it, "Call it off"] {
      for part in ["html", ".counter", ".tournament"] {
        expect not tab.overflows_horizontally(css(part))
      }

      tab.click(button)
    }
  }
}
