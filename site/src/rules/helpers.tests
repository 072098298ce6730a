import ./child { Child, Nature }
import ./kinds { Kind }
import ./marbles { Register, Seat }
import ./school { School, all_seats }

// Sixty keen children who are all alike. They have no money and no marbles, and have seen none.
pub fn plain_school() -> School {
  children = all_seats().map(seat => {
    Child(Nature { name: "Child {seat}", look: 0, talent: 50, base_allowance: 14 }, 2, 100)
  })

  School { children, marbles: Register() }
}

pub fn give(edit school: School, seat: Seat, kind: Kind, count: Size) {
  for _ in 0..count {
    school.marbles.deliver(kind, 1)
    school.marbles.hand_over(school.marbles.all.size - 1, :child(seat))
  }
}
