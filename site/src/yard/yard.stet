// The picture of the schoolyard.
import ../rules/child { Child }
import ../rules/game { Game }
import ../rules/calendar
import ./figure { Figure }
import ./marble_art { Marble }
import ./scene { Actor, Scene, Spot, height, width }
import ./scenery { Scenery }

pub view Yard(game: Game, scene: Scene) {
  <svg class="yard" viewBox="0 0 {width} {height}" role="img" aria-label="The schoolyard">
    <Scenery term={calendar.term_of(game.week)} premises={game.shop.premises}/>
    for at, spot in scene.rings key at { <Ring spot={spot}/> }
    for seat, actor in scene.actors key seat {
      <Pupil
        child={game.school.children[seat]}
        actor={actor}
        marbles={scene.pouch_sizes[seat]}
        is_richest={scene.is_richest(seat)}
      />
    }
    for at, spot in scene.ropes key at {
      <g transform="translate({spot.x} {spot.y - 22})">
        <path class="long-rope" d="M-29 0C-22-58 22-58 29 0"/>
      </g>
    }
  </svg>
}

view Ring(spot: Spot) {
  <g transform="translate({spot.x} {spot.y - 2})">
    <ellipse class="chalk" rx="26" ry="13"/>
    <Marble kind={:clay} x={-7} y={1} radius={3.5}/>
    <Marble kind={:cats_eye} x={6} y={-3} radius={3.5}/>
  </g>
}

// The place is a style, and not an attribute, so that the child runs there when it changes.
view Pupil(child: Child, actor: Actor, marbles: Int, is_richest: Bool) {
  stature = 0.9 + F64(child.grade) * 0.04
  facing = if actor.faces_left { -1.0 } else { 1.0 }

  <g class="pupil" data-pose={actor.pose} style.translate="{actor.spot.x}px {actor.spot.y}px">
    <ellipse class="shadow" rx="13" ry="4"/>
    <g transform="scale({stature * facing} {stature})">
      if marbles > 0 { <Pouch marbles={marbles}/> }
      <Figure look={child.nature.look} pose={actor.pose}/>
      if is_richest { <path class="crown" d="M-8-46l-2-13 6 5 4-8 4 8 6-5-2 13Z"/> }
    </g>
    if marbles > 0 { <text class="count" y="19">{marbles}</text> }
  </g>
}

// The pouch's area follows the number of marbles in it, up to the size of a sack.
view Pouch(marbles: Int) {
  size = min(0.3 + F64(marbles).sqrt() * 0.1, 1.9)

  <g transform="translate(-13 2) scale({size.to_fixed(2)})">
    <path class="pouch" d="M-3-17l-3-6h12l-3 6C14-10 13 0 0 0S-14-10-3-17Zh6"/>
  </g>
}
