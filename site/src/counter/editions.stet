// The limited editions: the next to commission, and how each of the shop's own is getting on.
import ../money { money }
import ../rules/calendar
import ../rules/editions { Edition, edition_size, owners_needed }
import ../rules/marbles { Seat }
import ../rules/rarity { rarity_at }
import ../state
import ../yard/marble_art { MarbleIcon }

pub view Editions(on.pick: Seat) {
  live marbles = state.game.school.marbles

  <p class="hint">
    "Only {edition_size} of an edition are ever made. It has a good week if {owners_needed} children "
    "own one and it's still a Treasure, and enough good weeks make it a Classic."
  </p>
  if @marbles.next_edition() is some(next) { <NextEdition edition={next}/> }
  for edition in @marbles.editions().reversed() key edition {
    <Progress edition={edition} on.pick={on.pick(value)}/>
  }
  for edition in Edition.all {
    if Int(edition) > @marbles.editions_made {
      <section class="later"><Heading edition={edition}>{terms(edition)}</Heading></section>
    }
  }
}

view Heading(edition: Edition, children: view()) {
  <header>
    <MarbleIcon kind={edition.kind}/>
    <div>
      <h3>{edition.kind.label}</h3>
      <small>children()</small>
    </div>
  </header>
}

fn terms(edition: Edition) -> Text {
  "{money(edition.kind.box_cost())} · {edition.premises.label} · {edition.weeks_needed} good weeks"
}

view NextEdition(edition: Edition) {
  live reason = why_not(edition)

  // The button is about to be disabled, so the focus goes on to the new edition.
  fn commission() {
    state.decide(:commission(edition))
    Window.focus("edition-{edition.name}")
  }

  <section id="next-edition">
    <Heading edition={edition}>{terms(edition)}</Heading>
    <button class="primary" disabled={@reason is not none} on.click={commission()}>
      "Commission {edition.kind.label} for {money(edition.kind.box_cost())}"
    </button>
    if @reason is some(reason) { <p id="why-not">{reason}</p> }
  </section>
}

fn why_not(edition: Edition) -> Text? {
  if state.has_closed { return "The shop has closed." }
  if state.is_showing_week { return "Wait until the week is over." }
  name = edition.kind.label
  match try state.game.obstacle_to(edition) {
    :out_of_turn => "{name} isn't next."
    :premises => "{name} needs the {edition.premises.label}."
    :one_a_year => "You've had this year's edition. {name} has to wait until year {calendar.year_of(state.game.week) + 1}."
    :money => "You can't afford {name} yet."
  }
}

view Progress(edition: Edition, on.pick: Seat) {
  live rate = state.game.school.going_rate(edition.kind)
  live owners = edition.owners(state.game.school)
  live standing = state.game.standing(edition)

  <section id="edition-{edition.name}" aria-label={edition.kind.label} tabindex="-1">
    <Heading edition={edition}>
      "Worth {money(@rate)} ({rarity_at(@rate).label}) · {@owners.with_noun("child owns", "children own")} one"
    </Heading>
    <strong class="standing is-{@standing.name}">
      match @standing {
        :classic => "Classic"
        :lost => "Lost"
        else => "{state.game.good_weeks_of(edition)} of {edition.weeks_needed} good weeks"
      }
    </strong>
    <ol>
      for number in 1..=edition_size {
        <li>
          <span class="number">"No. {number} "</span>
          match state.game.school.marbles.place_of(edition.kind, number) {
            :held(:shop) => <span>"In the shop"</span>
            :held(:child(seat)) => <button class="link" on.click={on.pick(seat)}>
              {state.game.school.children[seat].name()}
            </button>
            :gone(leaver) => <em>"Left with {leaver}"</em>
          }
        </li>
      }
    </ol>
  </section>
}
