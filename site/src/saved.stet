// What's kept in the browser between visits.
import json { Json }
import ./records/receipt { Spending }
import ./records/report { Report }
import ./rules/accounts
import ./rules/craze { Leaver }
import ./rules/decision { Decision, carry_out }
import ./rules/editions { Edition }
import ./rules/game { Ending, Game, Week }

pub type Milestone = summer(List<Leaver>) | emporium | closed(Ending) | classic(Edition) | tally

// Only the methods here can change the game, so no handler can go around their claims.
pub type Saved {
  pub readonly game: Game,
  pub readonly last_week: Report? = none,
  // It goes on the next receipt.
  spent: Spending = Spending {},
  // It stays until it has been read.
  pub readonly milestone: Milestone? = none,
  // These follow it, in turn.
  waiting: List<Milestone> = [],
}
  // The page can't be drawn without these, and a save is checked for them as it's read.
  claim @game.shop.has_its_prize(@game.school.marbles)
  claim @game.has_every_rate()
  claim @milestone is not none or @waiting.is_empty()
  // No edition is ever put in bags.
  claim not @game.shop.bag_kind.is_edition()

pub Saved is Json { is_saved = true }

// A shop never loses a Classic.
spec fn classics_stand(before: Game, after: Game) -> Bool {
  every edition: Edition {
    before.standing(edition) != :classic or after.standing(edition) == :classic
  }
}

// What the next receipt counts from. The claims below say that a new shop or a week's end sets it
// to what's in the till, and that nothing else moves it.
spec fn Saved.opening_till(self) -> Int {
  @game.shop.till + @spent.boxes + @spent.moving + @spent.edition + @game.shop.fee_paid()
}

pub fn Saved.new(seed: Int) -> Saved {
  claim result.opening_till() == result.game.shop.till

  Saved { game: Game(seed) }
}

// Another tab may have opened a new shop already, and that one is kept.
pub fn Saved.try_again(edit self, seed: Int) {
  claim if old @game.ending() is none {
    identical(self, old self)
  } else {
    @game.week == 0 and @opening_till() == @game.shop.till
  }

  if @game.ending() is not none { self = Saved(seed) }
}

// Another tab may have dismissed this one already, and then the next is still unread.
pub fn Saved.dismiss_milestone(edit self, milestone: Milestone) {
  claim identical(self, Saved { ..old self, milestone: @milestone, waiting: @waiting })
  claim @unread() == (old self).unread()[Int(old @milestone == milestone)..]

  if @milestone != milestone { return }
  @milestone = if @waiting.is_empty() { none } else { @waiting.remove(0) }
}

spec fn Saved.unread(self) -> [Milestone] {
  if @milestone is some(first) { [first] + @waiting } else { [] }
}

fn Saved.announce(edit self, take milestone: Milestone) {
  claim @unread() == (old self).unread() + [milestone]

  if @milestone is none { @milestone = milestone } else { @waiting.push(milestone) }
}

pub fn Saved.decide(edit self, decision: Decision) {
  claim identical(@game, decided(old @game, decision))
  claim classics_stand(old @game, @game)
  claim @opening_till() == (old self).opening_till()

  (premises, till) = (@game.shop.premises, @game.shop.till)
  carry_out(edit @game, decision)
  @spent.add(decision, till - @game.shop.till)
  if premises != :emporium and @game.shop.premises == :emporium { @announce(:emporium) }
}

fn decided(game: Game, decision: Decision) -> Game {
  var after = game
  carry_out(edit after, decision)
  after
}

// No week is played once the shop has closed.
pub fn Saved.play_week(edit self) -> Week? {
  claim (result is none) == (old @game.ending() is not none)
  claim if result is some(week) {
    accounts.all_add_up(old @game, @game, week)
  } else {
    identical(self, old self)
  }

  claim classics_stand(old @game, @game) and @game.edition_year == old @game.edition_year

  // The receipt's last line is the change in the till since the week before ended.
  claim if result is not none {
    @last_week is some(report)
      and report.receipt().net() == @game.shop.till - (old self).opening_till()
  }

  claim if result is not none { @opening_till() == @game.shop.till }

  if @game.ending() is not none { return none }
  before = @game
  week = @game.play_week()
  @last_week = Report(@spent, before, week, @game)
  @spent = Spending {}
  for edition in @game.editions_newly_at(:classic, before) { @announce(:classic(edition)) }
  if @game.are_editions_settled() and not before.are_editions_settled() { @announce(:tally) }
  if not week.leavers.is_empty() { @announce(:summer(week.leavers)) }
  if @game.ending() is some(ending) {
    @milestone = :closed(ending)
    @waiting = []
  }

  week
}
