// Where everyone stands in the yard, and what they're doing. The marble players fill it from the
// left and the skippers from the right, so the state of the craze can be seen at a glance.
import ../rules/child { Pastime }
import ../rules/kinds { Kind, Tally }
import ../rules/marbles { Seat, child_count }
import ../rules/school { School, all_seats }

pub const width = 1000
pub const height = 660

// The yard is divided into patches, each with room for one game or one rope.
const columns = 8
const rows = 4

pub data Spot { x: Int = 0, y: Int = 0 }

pub type Pose = standing | shooting | turning | jumping | skipping | reading | moping

// What shows above a child's head.
pub type Bubble = marble(Kind) | bag | coins | words(Text)

pub data Actor {
  spot: Spot = Spot {},
  pose: Pose = :standing,
  faces_left: Bool = false,
  bubble: Bubble? = none,
  is_in_crowd: Bool = false,
  is_in_spotlight: Bool = false,
}

pub data Ring { spot: Spot, marbles: List<Kind> }

// A marble that flies from one child to another.
pub data Toss { kind: Kind, from: Seat, to: Seat }

// The pouches and the actors are by seat.
pub data Scene {
  caption: Text,
  pouches: List<Tally>,
  actors: List<Actor> = List.filled(child_count, Actor {}),
  rings: List<Ring> = [],
  tosses: List<Toss> = [],
  ropes: List<Spot> = [],
  has_bunting: Bool = false,
}

// The yard between one week and the next.
pub fn at_rest(school: School) -> Scene {
  var scene = Scene { caption: "Before school", pouches: school.marbles.pouches() }
  for at, pair in school.seats_at(:marbles).chunks(2) {
    if pair is [a, b] and not school.will_play(a, b) {
      scene.back_to_back(pair, patch(at))
    } else {
      scene.chalk_ring(pair, patch(at))
    }
  }

  scene.place_the_rest(school.pastimes())
  scene
}

// The child with the most marbles wears a crown.
pub fn Scene.richest(self) -> Seat? {
  all_seats().filter(seat => @pouches[seat].total() > 0).min_by(seat => -@pouches[seat].total())
}

// The patches are counted down each column, and every other column is set lower.
pub fn patch(at: Int) -> Spot {
  (column, row) = (at / rows, at % rows)
  Spot { x: 72 + column * 121 + row % 2 * 8, y: 286 + row * 99 + column % 2 * 44 }
}

// Each child's finest marble lies in the ring.
pub fn Scene.chalk_ring(edit self, pair: [Seat], middle: Spot) {
  @face_off(pair, middle, :shooting)
  @rings.push(Ring {
    spot: middle,
    marbles: pair.filter_map(seat => @pouches[seat].kinds().last()),
  })
}

pub fn Scene.face_off(edit self, pair: [Seat], middle: Spot, pose: Pose, reach: Int = 40) {
  for side, seat in pair {
    spot = Spot { x: middle.x + (side * 2 - 1) * reach, y: middle.y }
    @actors[seat] = Actor { spot, pose, faces_left: side == 1 }
  }
}

fn Scene.back_to_back(edit self, pair: [Seat], middle: Spot) {
  @face_off(pair, middle, :standing, reach: 22)
  for side, seat in pair { @actors[seat].faces_left = side == 0 }
}

// Places everyone who isn't playing marbles, in threes. Returns how many patches that leaves.
pub fn Scene.place_the_rest(edit self, pastimes: [Pastime]) -> ignorable Int {
  var at = columns * rows
  for pastime in [Pastime.rope, :comics] {
    for group in all_seats().filter(seat => pastimes[seat] == pastime).chunks(3) {
      at -= 1
      @place_group(group, patch(at), pastime)
    }
  }

  at
}

// They sit alone if there's room in these patches. They all look toward the games, so that no two
// are face to face.
pub fn Scene.leave_out(edit self, seats: [Seat], from: Int, to: Int) {
  for at, group in seats.chunks(if seats.size <= to - from { 1 } else { 2 }) {
    middle = patch(from + at)
    for place, seat in group {
      spot = Spot { x: middle.x + (place * 2 + 1 - group.size) * 38, y: middle.y }
      @actors[seat] = Actor { spot, pose: :moping, faces_left: true, bubble: :words("Left out") }
    }
  }
}

fn Scene.place_group(edit self, group: [Seat], middle: Spot, pastime: Pastime) {
  has_long_rope = pastime == :rope and group.size == 3
  if has_long_rope { @ropes.push(middle) }
  for place, seat in group {
    pose: Pose = match pastime {
      :rope if not has_long_rope => :skipping
      :rope => if place == 1 { :jumping } else { :turning }
      else => :reading
    }

    spot = Spot { x: middle.x + (place - 1) * 43, y: middle.y }
    @actors[seat] = Actor { spot, pose, faces_left: place == 2 }
  }
}
