// The game that's being played, which is saved in the browser, and the week that's being shown.
import json { Json }
import storage
import ./rules/decision { Decision }
import ./saved { Milestone, Saved }
import ./yard/replay
import ./yard/scene { Scene }

// The beat is how long each scene of a week is shown for.
pub table Pace | label: Str | beat_ms: Int {
  easy         | "Watch"    | 2200
  brisk        | "Brisk"    | 800
  instant      | "Instant"  | 0
}

Pace is Json

// A week is worked out and saved at once. While the yard acts it out, the page shows the game as it
// was before.
data Showing { before: Saved, scene: Scene }

var first_game = Saved(new_seed())
var showing: Showing? = none

live store = storage.slot("marble-shop", @first_game, on.outside_change: skip_ahead())
live pace_store = storage.slot("pace", Pace.easy)
live shown = @showing?.before else @store.value

pub live pace = @pace_store.value
pub live is_save_unreadable = @store.is_unreadable
pub live game = @shown.game
pub live last_week = @shown.last_week
pub live milestone = @shown.milestone
pub live stock = @game.shop.stock(@game.school.marbles)
pub live yard = @showing?.scene else scene.at_rest(@game.school)
pub live is_showing_week = @showing is not none
pub live has_closed = @game.ending() is not none
pub live is_open = not @is_showing_week and not @has_closed

fn new_seed() -> Int { Random.below(1_000_000_000) }

pub fn start_over() {
  skip_ahead()
  @store.set(Saved(new_seed()))
}

pub fn try_again() {
  seed = new_seed()
  @store.change(saved => saved.try_again(seed))
}

pub fn decide(decision: Decision) { @store.change(saved => saved.decide(decision)) }

pub fn dismiss_milestone(milestone: Milestone) {
  @store.change(saved => saved.dismiss_milestone(milestone))
}

pub fn set_pace(pace: Pace) { @pace_store.set(pace) }

pub action ring_bell() {
  skip if running

  if pause_bell.running { return }
  (before, week) = @store.change(saved => (copy saved, saved.play_week()))
  for scene in replay.scenes(before.game.school, week else return) {
    if @pace == :instant { break }
    @showing = Showing { before, scene }
    await sleep(Duration.from_ms(@pace.beat_ms))
  }

  stop_showing()
}

pub fn skip_ahead() {
  ring_bell.stop()
  stop_showing()
}

fn stop_showing() {
  if @is_showing_week { pause_bell() }
  @showing = none
}

// "Skip ahead" has just turned back into the bell, so a press may still be meant for it.
action pause_bell() {
  restart if running

  await sleep(500ms)
}
