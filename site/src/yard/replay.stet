// Turns what happened in a week into scenes for the yard to show, one after another.
import ../money { money }
import ../rules/calendar { days }
import ../rules/counter { Morning }
import ../rules/game { Week }
import ../rules/keeps { Bout, Swap }
import ../rules/kinds { Tally }
import ../rules/marbles { Seat }
import ../rules/round { Refusal, Round }
import ../rules/school { School, all_seats }
import ../rules/tournament { Tournament }
import ./scene { Actor, Bubble, Scene, Spot, Toss, patch, width }

// The line across the yard on which a tournament is played.
const arena_y = 476

// The school is as it was when the week began.
pub fn scenes(school: School, week: Week) -> List<Scene> {
  var scenes = [shopping(week.morning, week.recesses[0].pouches)].list()
  for day, recess in week.recesses { scenes.push(playtime(recess, days[day])) }
  if week.tournament is some(cup) {
    for at, round in cup.bracket { scenes.push(cup_round(cup, round, bracket_stage(cup, at))) }
    for at, round in cup.final { scenes.push(cup_round(cup, round, final_stage(cup, at))) }
    scenes.push(prize_giving(cup, school))
  }

  scenes
}

// The customers crowd toward the shop, and the others hang back.
fn shopping(morning: Morning, pouches: List<Tally>) -> Scene {
  takings = money(morning.takings())
  caption =
    "The shop opens: {morning.sales.size.with_noun("marble", "marbles")} sold, for {takings}"
  var scene = Scene { caption, pouches }, customers = 0, others = 0
  for seat in all_seats() {
    jostle = seat * 7 % 16
    if errand(morning, seat) is some(bubble) {
      (row, place) = (customers / 12, customers % 12)
      spot = Spot { x: 968 - place * 46 - row % 2 * 22, y: 286 + row * 85 + jostle }
      scene.actors[seat] = Actor { spot, bubble, is_in_crowd: true }
      customers += 1
    } else {
      (row, place) = (others / 10, others % 10)
      spot = Spot { x: 26 + place * 38 + row % 2 * 16, y: 626 - row * 70 + jostle }
      scene.actors[seat] = Actor { spot, faces_left: place % 2 == 1, is_in_crowd: true }
      others += 1
    }
  }

  scene
}

fn errand(morning: Morning, seat: Seat) -> Bubble? {
  if morning.bags.has(seat) { return :bag }
  if morning.sales.first_where(sale => sale.seat == seat) is some(sale) {
    return :marble(sale.kind)
  }

  if morning.buybacks.any(trade => trade.seat == seat) { return :coins }
  none
}

fn playtime(recess: Round, day: Str) -> Scene {
  games = recess.bouts.size.with_noun("game", "games")
  caption = "{day} recess: {games} and {recess.swaps.size.with_noun("swap", "swaps")}"
  var scene = Scene { caption, pouches: recess.pouches }
  for at, bout in recess.bouts { show_bout(edit scene, bout, patch(at)) }
  for at, deal in recess.swaps { show_swap(edit scene, deal, patch(recess.bouts.size + at)) }
  patches = scene.place_the_rest(recess.pastimes)
  scene.leave_out(left_out(recess), recess.bouts.size + recess.swaps.size, patches)
  scene
}

// Those who wanted a game and didn't get one.
fn left_out(recess: Round) -> List<Seat> {
  busy = recess.bouts.flat_map(bout => [bout.winner, bout.loser])
    + recess.swaps.flat_map(deal => [deal.first, deal.second])
  all_seats().filter(seat => recess.pastimes[seat] == :marbles and not busy.has(seat))
}

fn show_bout(edit scene: Scene, bout: Bout, middle: Spot) {
  scene.chalk_ring([bout.winner, bout.loser].sorted(), middle)
  scene.tosses.push(Toss { kind: bout.prize, from: bout.loser, to: bout.winner })
  scene.actors[bout.winner].bubble = :words("+{bout.marbles_won}")
  if bout.is_last_marble { scene.actors[bout.loser].bubble = :words("All gone!") }
}

fn show_swap(edit scene: Scene, deal: Swap, middle: Spot) {
  scene.face_off([deal.first, deal.second], middle, :turning, reach: 24)
  scene.tosses.push(Toss { kind: deal.first_gives, from: deal.first, to: deal.second })
  scene.tosses.push(Toss { kind: deal.second_gives, from: deal.second, to: deal.first })
  scene.actors[deal.first].bubble = :marble(deal.second_gives)
  scene.actors[deal.second].bubble = :marble(deal.first_gives)
}

fn cup_round(cup: Tournament, round: Round, stage: Str) -> Scene {
  var scene = crowd("{cup.plan.cup.label}: {stage}", round.pouches)
  matches = round.bouts.size + round.refusals.size
  for place, bout in round.bouts { show_bout(edit scene, bout, arena_spot(place, matches)) }
  for place, refusal in round.refusals {
    show_walkover(edit scene, refusal, arena_spot(round.bouts.size + place, matches))
  }

  scene
}

fn bracket_stage(cup: Tournament, at: Size) -> Str {
  if at + 1 < cup.bracket.size { "the first round" } else { "the semifinals" }
}

fn final_stage(cup: Tournament, at: Size) -> Text {
  if cup.plan.is_best_of_three { "the final, game {at + 1}" } else { "the final" }
}

fn arena_spot(place: Int, matches: Int) -> Spot {
  Spot { x: width / 2 + (place * 2 + 1 - matches) * 100, y: arena_y }
}

fn show_walkover(edit scene: Scene, refusal: Refusal, middle: Spot) {
  scene.face_off([refusal.asker, refusal.refuser], middle, :standing)
  scene.actors[refusal.refuser].faces_left = false
  scene.actors[refusal.refuser].bubble = :words("No way!")
}

fn prize_giving(cup: Tournament, school: School) -> Scene {
  caption = "{school.children[cup.champion].name()} wins the {cup.plan.cup.label}!"
  var scene = crowd(caption, cup.pouches)
  scene.actors[cup.champion] = Actor {
    spot: Spot { x: width / 2, y: arena_y + 48 },
    pose: :jumping,
    bubble: :marble(cup.plan.prize),
    is_in_spotlight: true,
  }

  scene
}

// Everyone has a place in one of three rows around the arena, which they leave for their games.
fn crowd(caption: Str, pouches: List<Tally>) -> Scene {
  var scene = Scene { caption, pouches, has_bunting: true }
  for seat in all_seats() {
    (row, place) = (seat / 20, seat % 20)
    spot = Spot { x: 32 + place * 48 + row % 2 * 24, y: [276, 340, 628][row] }
    scene.actors[seat] = Actor { spot, faces_left: place >= 10, is_in_crowd: true }
  }

  scene
}
