// What's kept in the browser between visits.
import json { Json }
import ./records/report { Report }
import ./rules/craze { Leaver }
import ./rules/decision { Decision, carry_out }
import ./rules/game { Ending, Game, Week }

pub type Milestone = summer(List<Leaver>) | emporium | closed(Ending)

// The milestone stays until it has been read.
pub data Saved { game: Game, last_week: Report? = none, milestone: Milestone? = none }

pub Saved is Json

pub fn Saved.decide(edit self, decision: Decision) {
  premises = @game.shop.premises
  carry_out(edit @game, decision)
  if premises != :emporium and @game.shop.premises == :emporium { @milestone = :emporium }
}

// No week is played once the shop has closed.
pub fn Saved.play_week(edit self) -> Week? {
  if @game.ending() is not none { return none }
  before = @game
  week = @game.play_week()
  @last_week = Report(before, week, @game)
  if not week.leavers.is_empty() { @milestone = :summer(week.leavers) }
  if @game.ending() is some(ending) { @milestone = :closed(ending) }
  week
}
