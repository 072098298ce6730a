import ./child { Child, Nature }
import ./editions { Number }
import ./kinds { Kind }
import ./marbles { Register, Seat }
import ./school { School, all_seats }

// Sixty keen children who are all alike. They have no money and no marbles, and have seen none.
pub fn plain_school() -> School {
  children = all_seats().map(seat => {
    Child(Nature { name: "Child {seat}", look: 0, talent: 50, base_allowance: 14 }, 2, 100)
  })

  School { children, marbles: Register() }
}

pub fn make_editions_through(edit marbles: Register, kind: Kind) {
  while marbles.next_edition() is some(next) and Int(next.kind) <= Int(kind) {
    marbles.make_edition(next)
  }
}

// An edition's marbles come from the shop, for as long as it has any.
pub fn give(edit school: School, seat: Seat, kind: Kind, count: Size) {
  make_editions_through(edit school.marbles, kind)
  for _ in 0..count {
    if kind.is_edition() {
      school.marbles.hand_over(school.marbles.find(:shop, kind) else return, :child(seat))
    } else {
      school.marbles.deliver(kind, 1)
      school.marbles.hand_over(school.marbles.all.size - 1, :child(seat))
    }
  }
}

pub fn give_moonstones(edit school: School, seat: Seat, numbers: [Int]) {
  make_editions_through(edit school.marbles, :moonstone)
  for number in numbers {
    at = school.marbles.all.find_where(
      marble => marble.kind == :moonstone and marble.number == Number(number)
    )
    school.marbles.hand_over(at else panic("it hasn't left"), :child(seat))
  }
}
