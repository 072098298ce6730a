// The picture of the schoolyard.
import ../rules/child { Child }
import ../rules/game { Game }
import ../rules/calendar
import ../rules/marbles { Seat }
import ./figure { Figure }
import ./marble_art { Marble }
import ./scene { Actor, Bubble, Ring, Scene, Toss, height, width }
import ./scenery { Scenery }
import ./weather { Weather }

pub view Yard(game: Game, scene: Scene, on.pick: Seat) {
  live richest = scene.richest()

  <svg class="yard" viewBox="0 0 {width} {height}" role="img" aria-label="The schoolyard">
    <Scenery
      term={calendar.term_of(game.week)}
      premises={game.shop.premises}
      classics={game.editions_at(:classic)}
    />
    if scene.has_bunting { <Bunting/> }
    for at, ring in scene.rings key at { <ChalkRing ring={ring}/> }
    for seat, actor in scene.actors key seat {
      <Pupil
        child={game.school.children[seat]}
        actor={actor}
        marbles={scene.pouches[seat].total()}
        is_richest={@richest == seat}
        on.pick={on.pick(seat)}
      />
    }
    for at, spot in scene.ropes key at {
      <g transform="translate({spot.x} {spot.y - 22})">
        <path class="long-rope" d="M-29 0C-22-58 22-58 29 0"/>
      </g>
    }

    // The key starts the animations afresh for each scene.
    <g key={scene.caption}>
      for at, toss in scene.tosses key at { <FlyingMarble toss={toss} actors={scene.actors}/> }
      for seat, actor in scene.actors key seat {
        bubble = actor.bubble else continue
        rise = headroom(actor, @richest == seat)
        <g transform="translate({within_view(actor.spot.x, bubble)} {actor.spot.y - rise})">
          <Thought
            bubble={bubble}
            is_large={actor.is_in_spotlight}
            is_glum={actor.pose == :moping}
          />
        </g>
      }
    </g>
    <Weather outlook={game.outlook()}/>
  </svg>
}

// How far above a child's feet their bubble is. It has to clear the crown on the tallest of them.
fn headroom(actor: Actor, has_crown: Bool) -> Int {
  (bare, crowned) = if actor.pose is :shooting | :moping { (60, 74) } else { (66, 83) }
  head = if has_crown { crowned } else { bare }
  if actor.is_in_spotlight { head * 2 + 16 } else { head }
}

// Words are moved in from the yard's edges, so that they aren't cut off.
fn within_view(x: Int, bubble: Bubble) -> Int {
  :words(words) = bubble else return x
  half_width = words.size * 5
  x.clamp(half_width, width - half_width)
}

view Bunting() {
  <g>
    <ellipse class="chalk grand" cx="500" cy="460" rx="470" ry="92"/>
    for at in 0..40 {
      sag = 14 - (at % 10 * 2 - 9).pow(2) / 6
      <path d="M{at * 25} {184 + sag}h24l-12 20Z" fill="hsl({at * 67} 80% 62%)"/>
    }
  </g>
}

view FlyingMarble(toss: Toss, actors: [Actor]) {
  (from, to) = (actors[toss.from].spot, actors[toss.to].spot)

  <g transform="translate({from.x} {from.y - 14})">
    <g class="toss" style.--reach="{to.x - from.x}px"><Marble kind={toss.kind} radius={8.0}/></g>
  </g>
}

view Thought(bubble: Bubble, is_large: Bool, is_glum: Bool) {
  <g class="bubble" class.large={is_large} class.glum={is_glum}>
    match bubble {
      :marble(kind) => <Marble kind={kind} radius={9.0}/>
      :bag => <path class="gift" d="M-3-6l-3-6h12l-3 6C14 1 13 11 0 11S-14 1-3-6Zh6"/>
      :coins => {
        <circle class="coin" r="9"/>
        <text class="coin-text" y="5">"¢"</text>
      }
      :words(words) => <text class="words" y="6">{words}</text>
    }
  </g>
}

view ChalkRing(ring: Ring) {
  <g transform="translate({ring.spot.x} {ring.spot.y - 2})">
    <ellipse class="chalk" rx="26" ry="13"/>
    for at, kind in ring.marbles key at {
      <Marble kind={kind} x={at * 14 - 7} y={1 - at * 4} radius={5.0}/>
    }
  </g>
}

// The place is a style, and not an attribute, so that the child runs there when it changes.
// Without a pointer, a child's card is opened from the roll.
view Pupil(child: Child, actor: Actor, marbles: Int, is_richest: Bool, on.pick) {
  stature = if actor.is_in_spotlight { 2.0 } else { 0.9 + F64(child.grade) * 0.04 }
  facing = if actor.faces_left { -1.0 } else { 1.0 }

  <g
    class="pupil"
    role="presentation"
    data-pose={actor.pose}
    data-tip={child.name()}
    on.click={on.pick()}
    style.translate="{actor.spot.x}px {actor.spot.y}px"
  >
    <rect class="reach" x="-18" y="-56" width="36" height="76"/>
    <ellipse class="shadow" rx="13" ry="4"/>
    <g transform="scale({stature * facing} {stature})">
      if marbles > 0 { <Pouch marbles={marbles}/> }
      <Figure look={child.nature.look} pose={actor.pose} has_crown={is_richest}/>
    </g>
    if marbles > 0 and not actor.is_in_crowd { <text class="count" y="19">{marbles}</text> }
  </g>
}

// The pouch's area follows the number of marbles in it, up to the size of a sack.
view Pouch(marbles: Int) {
  size = min(0.3 + F64(marbles).sqrt() * 0.1, 1.9)

  <g transform="translate(-13 2) scale({size.to_fixed(2)})">
    <path class="pouch" d="M-3-17l-3-6h12l-3 6C14-10 13 0 0 0S-14-10-3-17Zh6"/>
  </g>
}
