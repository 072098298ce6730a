// One child: their money, what they think marbles are worth, and whom they won't play.
import json { Json }
import ./kinds { Kind, Tally }
import ./marbles { Seat, child_count }

pub const top_grade = 6

// A child refuses an opponent who has beaten them this many times.
pub const defeats_borne = 3

// A child saves up to this many allowances, and the rest of an allowance goes on sweets.
const weeks_of_savings = 4

// A child who is less keen than this leaves their marbles in their pocket.
const zeal_to_play = 20

pub type Grade = Int where 1 <= it <= top_grade
pub type Percent = Int where 0 <= it <= 100
pub type Pastime = marbles | comics | rope

// What is settled about a child on the day that they start school. `look` picks their hair, skin
// and clothes.
pub data Nature { name: Text, look: u16, talent: Percent, base_allowance: u8 }

pub type Child {
  pub readonly nature: Nature,
  pub readonly grade: Grade,
  pub readonly zeal: Percent,
  // In cents.
  pub readonly purse: Int = 0,
  // How many of each kind they have seen lately.
  pub readonly seen: Tally = Tally {},
  // How many times each other child has beaten them, by seat.
  pub readonly defeats: [Int; child_count] = [0; child_count],
  pub readonly wins: Int = 0,
  pub readonly losses: Int = 0,
}
  // No child ever owes money.
  claim @purse >= 0
  // No child is ever beaten again by someone they've had enough of.
  claim every count in @defeats { 0 <= count <= defeats_borne }

pub Child is Json

pub fn Child.new(nature: Nature, grade: Grade, zeal: Percent) -> Child {
  Child { nature, grade, zeal }
}

pub fn Child.name(self) -> Str { @nature.name }

// Older children shoot better, and so do those who have played a lot.
pub fn Child.aim(self) -> Percent {
  practice = min((@wins + @losses) / 12, 14)
  (8 + @nature.talent * 6 / 10 + @grade * 3 + practice).clamp(1, 100)
}

pub fn Child.pastime(self, marbles_owned: Int) -> Pastime {
  claim (result == :rope) == (marbles_owned == 0)

  if marbles_owned == 0 { :rope } else if @zeal < zeal_to_play { :comics } else { :marbles }
}

pub fn Child.cheer(edit self, change: Int) { @zeal = (@zeal + change).clamp(0, 100) }

// Money

pub fn Child.allowance(self) -> Int { Int(@nature.base_allowance) + @grade * 2 }

pub fn Child.savings_cap(self) -> Int { @allowance() * weeks_of_savings }

// Each gift is one more allowance, and none of it goes on sweets.
pub fn Child.collect_allowance(edit self, gifts: Size = 0) {
  claim gifts * @allowance() <= @purse - old @purse <= (1 + gifts) * @allowance()

  if @purse < @savings_cap() { @purse = min(@purse + @allowance(), @savings_cap()) }
  @purse += gifts * @allowance()
}

pub fn Child.pay(edit self, cents: Size) {
  proved require cents <= @purse

  @purse -= cents
}

pub fn Child.receive(edit self, cents: Size) { @purse += cents }

// Worth

pub fn Child.worth_of(self, kind: Kind) -> Int { worth_after(@seen.of(kind)) }

// What a marble is worth in cents to a child who has lately seen this many like it.
pub fn worth_after(sightings: Size) -> Int {
  claim 1 <= result <= 60

  max(1, 720 / (12 + sightings))
}

pub proof fn rarer_is_never_worth_less(child: Child, rarer: Kind, commoner: Kind) {
  require child.seen.of(rarer) <= child.seen.of(commoner)

  claim child.worth_of(rarer) >= child.worth_of(commoner)
}

// Without this, a child who valued every kind alike would keep the rule above.
pub proof fn unseen_is_worth_more(child: Child, unseen: Kind, familiar: Kind) {
  require child.seen.of(unseen) == 0, child.seen.of(familiar) > 0

  claim child.worth_of(unseen) > child.worth_of(familiar)
}

// Neither the kind's cost nor anything else about the child comes into it.
pub proof fn only_sightings_set_worth(one: Child, kind: Kind, other: Child, other_kind: Kind) {
  require one.seen.of(kind) == other.seen.of(other_kind)

  claim one.worth_of(kind) == other.worth_of(other_kind)
}

pub fn Child.prefers(self, kind: Kind, other: Kind) -> Bool { @worth_of(kind) > @worth_of(other) }

pub fn Child.see(edit self, kind: Kind, count: Size) { @seen.add(kind, count) }

// A look into a pouch shows only the top few of each kind, so a hoard is mostly out of sight.
pub fn Child.peek_into(edit self, pouch: Tally) {
  for kind in Kind.all { @seen.add(kind, min(pouch.of(kind), 5)) }
}

// A sixth of what a child has seen fades each week, so a kind that's put away grows rare again.
pub fn Child.forget_a_little(edit self) {
  for kind in Kind.all { @seen.set(kind, @seen.of(kind) * 5 / 6) }
}

// Games and grudges

pub fn Child.refuses(self, opponent: Seat) -> Bool {
  // The three is written out, so that the rule doesn't move with the constant.
  claim result == (@defeats[opponent] == 3)

  @defeats[opponent] >= defeats_borne
}

pub fn Child.note_defeat(edit self, winner: Seat) {
  proved require not @refuses(winner)

  @defeats[winner] += 1
  @losses += 1
}

pub fn Child.suffer_defeat(edit self, winner: Seat, winners_pouch: Tally, is_last_marble: Bool) {
  proved require not @refuses(winner)

  @note_defeat(winner)
  @peek_into(winners_pouch)
  @cheer(if is_last_marble { -100 } else { -2 })
}

pub fn Child.enjoy_win(edit self, prize: Kind, losers_pouch: Tally) {
  @wins += 1
  @cheer(1)
  @enjoy_getting(prize)
  @peek_into(losers_pouch)
}

// Getting a treasure is a thrill, and getting a common marble is none.
pub fn Child.enjoy_getting(edit self, kind: Kind) {
  @cheer(@worth_of(kind) / 10)
  @see(kind, 2)
}

// A newcomer has taken this seat, and has beaten nobody.
pub fn Child.forget_rival(edit self, seat: Seat) { @defeats[seat] = 0 }

// Over the summer a child goes up a grade, and forgives each rival one defeat.
pub fn Child.move_up(edit self) {
  require @grade < top_grade

  claim identical(self, Child { ..old self, grade: old @grade + 1, defeats: @defeats })
  claim every rival: Seat { @defeats[rival] == max(0, (old self).defeats[rival] - 1) }

  @grade += 1
  for seat in 0..child_count { @defeats[seat] = max(0, @defeats[seat] - 1) }
}
