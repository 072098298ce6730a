// Everything about one child: their pouch, what they think of each kind, their games and their
// grudges.
import widgets/dialog
import ../money { money }
import ../rules/child { Child, Pastime }
import ../rules/marbles { Seat }
import ../rules/school { all_seats }
import ../state
import ../yard/figure { Portrait }
import ../yard/marble_art { MarbleIcon }
import ./played { Played }

pub table doing(pastime: Pastime) -> Str {
  :marbles => "Playing"
  :comics  => "Bored"
  :rope    => "Jumping rope"
}

pub view ChildCard(seat: Seat, on.close) {
  live school = state.game.school
  live child = @school.children[seat]
  live pouch = @school.pouch(seat)

  <dialog.Dialog aria-label={@child.name()} on.close={on.close()}>
    <header>
      <Portrait look={@child.nature.look}/>
      <div>
        <h2>{@child.name()}</h2>
        <p id="standing">
          "Grade {@child.grade} · {doing(@child.pastime(@pouch.total()))} · Won {@child.wins}, lost {@child.losses}"
        </p>
      </div>
      <button class="small" on.click={on.close()}>"Close"</button>
    </header>
    if state.is_showing_week {
      <p id="behind">"This is how things stood when the week began."</p>
    }
    <Traits child={@child}/>
    <ul class="pouch">
      for kind in state.game.kinds() key kind {
        <li class.has-none={@pouch.of(kind) == 0}>
          <MarbleIcon kind={kind}/>
          <strong>"{@pouch.of(kind)} {kind.label}"</strong>
          <small>
            "seen {@child.seen.of(kind)} lately, so worth {money(@child.worth_of(kind))}"
          </small>
          numbers = @school.marbles.numbers(:child(seat), kind).map(number => "{number}")
          if not numbers.is_empty() {
            <span class="numbers">
              if numbers.size == 1 { "No. " } else { "Nos. " }
              {numbers.join(", ")}
            </span>
          }
        </li>
      }
    </ul>
    if state.last_week?.games_of(seat) is some(games) { <Games games={games}/> }
    <Grudges title="Won't play" seats={all_seats().filter(other => @child.refuses(other))}/>
    <Grudges title="Refused by" seats={@school.refused_by(seat)}/>
  </dialog.Dialog>
}

view Traits(child: Child) {
  <dl>
    <div><dt>"Aim"</dt><dd><Gauge percent={child.aim()}/></dd></div>
    <div><dt>"Keenness"</dt><dd><Gauge percent={child.zeal}/></dd></div>
    <div><dt>"Purse"</dt><dd>{money(child.purse)}</dd></div>
    <div><dt>"Each week"</dt><dd>{money(child.allowance())}</dd></div>
  </dl>
  <p id="savings">
    "Saves up to {money(child.savings_cap())}. The rest of an allowance goes on sweets."
  </p>
}

view Gauge(percent: Int) {
  "{percent}"
  <span class="gauge"><span style.width="{percent}%"></span></span>
}

view Games(games: [Played]) {
  <section id="games">
    <h3>"Last week's games"</h3>
    if games.is_empty() {
      <p>"No games last week."</p>
    } else {
      <ol>
        for at, played in games key at { <li>"{played.occasion}: {outcome(played)}"</li> }
      </ol>
    }
  </section>
}

fn outcome(played: Played) -> Text {
  marbles = played.gain.abs().with_noun("marble", "marbles")
  if played.gain > 0 {
    "won {marbles} from {played.opponent}"
  } else {
    "lost {marbles} to {played.opponent}"
  }
}

view Grudges(title: Str, seats: [Seat]) {
  <p class="grudges">
    <strong>"{title}: "</strong>
    if seats.is_empty() { "nobody" } else { {state.game.school.names_of(seats).join(", ")} }
  </p>
}
