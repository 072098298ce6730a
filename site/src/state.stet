// The game that's being played, and the week that's being shown.
import ./rules/decision { Decision, carry_out }
import ./rules/game { Game }
import ./yard/replay
import ./yard/scene { Scene }

// The beat is how long each scene of a week is shown for.
pub table Pace | label: Str | beat_ms: Int {
  easy         | "Watch"    | 2200
  brisk        | "Brisk"    | 800
  instant      | "Instant"  | 0
}

// A week is worked out at once. While the yard acts it out, the page shows the game as it was
// before.
data Showing { before: Game, scene: Scene }

var latest = Game(Random.below(1_000_000_000))
var showing: Showing? = none

pub var pace = Pace.easy

pub live game = @showing?.before else @latest
pub live is_showing_week = @showing is not none
pub live yard = @showing?.scene else scene.at_rest(@latest.school)
pub live stock = @game.shop.stock(@game.school.marbles)
pub live is_open = not @is_showing_week

pub fn decide(decision: Decision) { carry_out(edit @latest, decision) }

pub fn set_pace(pace: Pace) { @pace = pace }

pub action ring_bell() {
  skip if running

  before = @latest
  week = @latest.play_week()
  for scene in replay.scenes(before.school, week) {
    if @pace == :instant { break }
    @showing = Showing { before, scene }
    await sleep(Duration.from_ms(@pace.beat_ms))
  }

  @showing = none
}

pub fn skip_ahead() {
  ring_bell.stop()
  @showing = none
}
