import test_tabs { BrowserTab, css, wait }
import ../page_helpers { open_game, store_save, text_of }
import ../rules/helpers { build_grudge, give, plain_game, remake_child }
import ../rules/kinds { Kind }
import ../rules/shop { Sponsorship }
import ../saved { save_of }

with test_tabs

// Child 0 has the crown, and only Child 1 will play them. Nobody will play Children 2 to 5.
fn game_with_outcasts(seed: Int) -> Game {
  var game = plain_game(seed: seed)
  remake_child(edit game.school, 0, grade: 6)
  for seat in 0..6 {
    give(edit game.school, seat, :clay, if seat == 0 { 90 } else { 30 })
    for outcast in 2..6 {
      if outcast == seat { continue }
      build_grudge(edit game.school, seat, against: outcast)
    }
  }

  game
}

// With this seed, all four ask for a game on Monday, and Child 0 wins.
const outcasts_seed = 5

fn open_on_monday() -> BrowserTab {
  tab = open_game(game_with_outcasts(outcasts_seed))
  tab.set_reduced_motion(true)
  tab.click("Watch")
  tab.click("Ring the bell")
  wait(2300ms)
  expect text_of(tab, "#caption") == "Monday recess: 1 game and 0 swaps"
  tab
}

fn expect_bubbles_and_crown_whole(tab: BrowserTab) {
  (yard, boxes) = (tab.bounding_box(css(".yard")), tab.bounding_boxes(css(".bubble, .crown")))
  for at, box in boxes {
    expect yard.x <= box.x and box.x + box.width <= yard.x + yard.width
    expect boxes[..at].filter(other => other.overlaps(box)) == []
  }
}

test "four children who are turned away are shown as left out" {
  set_time_limit(120s)
  tab = open_on_monday()
  expect text_of(tab, ".bubble") == "+10 | Left out | Left out | Left out | Left out"
  expect tab.count(css(".pupil[data-pose=moping]")) == 4
}

test "the crown can be seen whole when its wearer wins 10" {
  set_time_limit(120s)
  expect_bubbles_and_crown_whole(open_on_monday())
}

// Everyone plays. A third can lose all in a game, and a third are rich and widely refused.
fn crowded_game(seed: Int, crowned_grade: Int) -> Game {
  var game = plain_game(seed: seed)
  remake_child(edit game.school, 0, grade: crowned_grade)
  give(edit game.school, 0, :clay, 60)
  for seat in 0..60 {
    kind = Kind.all[seat % 2]
    give(edit game.school, seat, kind, [30, 1, 4][seat % 3])
    game.school.children[seat].see(kind, 48)
    for rival in 0..60 by 3 {
      if rival == seat or (seat + seed) % 4 == 0 { continue }
      build_grudge(edit game.school, seat, against: rival)
    }
  }

  game.school.marbles.deliver(:peppermint, 200)
  game.shop.jar(:peppermint).price = 18
  game.shop.sponsor(game.school.marbles, Sponsorship { cup: :open, prize: :peppermint })
  game
}

test "in every scene of a crowded week, each bubble and the crown can be seen whole" {
  set_time_limit(120s)
  tab = open_game(Game(1))
  tab.set_reduced_motion(true)
  tab.click("Watch")
  for seed in 0..8 {
    store_save(tab, save_of(crowded_game(seed, if seed < 6 { 6 } else { 1 })))
    tab.click("Ring the bell")
    wait(100ms)
    for _ in 0..9 {
      expect tab.count(css(".bubble")) > 0
      expect_bubbles_and_crown_whole(tab)
      wait(2200ms)
    }

    // The bell has its pause.
    wait(500ms)
  }
}
