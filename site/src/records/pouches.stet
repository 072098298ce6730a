// Who owns what: a bar for each child's pouch, and the marbles that have traveled the most.
import ../rules/craze { top_five_share }
import ../rules/kinds { Kind, Tally }
import ../rules/marbles { Marble, Seat }
import ../rules/school { School, all_seats }
import ../state
import ../yard/marble_art { MarbleIcon, chart_color }

const chart_height = 150.0

pub view Pouches(on.pick: Seat) {
  live school = state.game.school
  live pouches = @school.marbles.pouches()
  live ranking = all_seats().sorted_by(seat => -@pouches[seat].total())
  live biggest = @pouches[@ranking[0]].total()

  <p id="wealth" class="hint">
    "The children have {@pouches.sum(pouch => pouch.total()).with_noun("marble", "marbles")}, and "
    <strong>"the top five hold {top_five_share(@school)}%"</strong>
    ". Each bar is one child's pouch."
  </p>
  <svg viewBox="0 -16 720 170" role="img" aria-label="The sixty pouches, from the biggest down">
    <rect class="top-five" y="-16" width="60" height="168"/>
    if @biggest > 0 {
      <text x="3" y="-4">"{@school.children[@ranking[0]].name()}, {@biggest}"</text>
    }
    for place, seat in @ranking key seat {
      <g
        class="bar"
        role="presentation"
        transform="translate({place * 12} 0)"
        data-tip="{@school.children[seat].name()}: {@pouches[seat].total()}"
        on.click={on.pick(seat)}
      >
        <Bar pouch={@pouches[seat]} biggest={max(@biggest, 1)}/>
      </g>
    }
  </svg>
  <Legend kinds={state.game.kinds()}/>
  <Travelers/>
}

view Bar(pouch: Tally, biggest: Int) {
  scale = chart_height / F64(biggest)

  <rect class="reach" width="12" height={chart_height}/>
  <rect class="floor" x="1" y={chart_height} width="10" height="2"/>
  for kind in pouch.kinds() key kind {
    stacked =
      pouch.kinds().filter(other => Int(other) <= Int(kind)).sum(other => Int(pouch.of(other)))
    <rect
      class="slice"
      x="1"
      y={chart_height - F64(stacked) * scale}
      width="10"
      height={F64(pouch.of(kind)) * scale}
      fill={chart_color(kind)}
    />
  }
}

pub view Legend(kinds: [Kind]) {
  <p class="legend">
    for kind in kinds key kind {
      <span><i style.background-color={chart_color(kind)}></i>{kind.label}</span>
    }
  </p>
}

// The marble that has been won most often, of each of the three most valued kinds.
fn most_won(school: School) -> List<Marble> {
  won = school.marbles.all.filter(marble => marble.times_won > 0)
  var marbles = Kind.all.filter_map(kind => {
    won.filter(marble => marble.kind == kind).max_by(marble => marble.times_won)
  })

  marbles.sort_by(marble => -school.going_rate(marble.kind))
  marbles.truncate(3)
  marbles
}

view Travelers() {
  live marbles = most_won(state.game.school)

  if not @marbles.is_empty() { <h3>"Marbles with a history"</h3> }
  <ul class="travelers">
    for marble in @marbles key marble.serial {
      <li>
        <MarbleIcon kind={marble.kind}/>
        " {marble.kind.label} No. {marble.number else marble.serial} has been won {marble.times_won.with_noun("time", "times")}, and "
        match marble.owner {
          :shop => "is back in your shop."
          :child(seat) => "{state.game.school.children[seat].name()} has it now."
        }
      </li>
    }
  </ul>
}
