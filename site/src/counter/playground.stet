// What the shop can do for the playground: beginner bags and tournaments.
import ../money { money }
import ../rules/counter { bag_size, bag_takers }
import ../rules/kinds { Kind }
import ../rules/marbles { Seat }
import ../rules/shop { Cup, Sponsorship, max_bags, tournament_fee }
import ../rules/tournament { entrants, weeks_to_rest }
import ../state
import ../yard/marble_art { MarbleIcon }
import ./stepper { Stepper }

// What has been set in the tournament's form. The prize is none until one is chosen.
pub data CupForm { cup: Cup = :open, prize: Kind? = none, is_best_of_three: Bool = false }

pub view Playground(edit form: CupForm) {
  <Bags/>
  <Tournament form={edit @form}/>
}

fn names_of(seats: [Seat]) -> Text { state.game.school.names_of(seats).join(", ") }

view Bags() {
  live shop = state.game.shop
  live takers = bag_takers(state.game.school, @shop)
  live wanted = min(@shop.bags_a_week, state.game.school.seats_at(:rope).size)

  <section>
    <h3>"Beginner bags"</h3>
    <p class="hint">
      "A free bag of {bag_size} marbles gets a child off the jump rope. The youngest come first."
    </p>
    <div class="line">
      <Stepper
        label="bags a week"
        amount={@shop.bags_a_week}
        low={0}
        high={max_bags}
        on.pick={state.decide(:set_bags(value))}
      />
      "a week, of"
      <KindChoice
        label="Marbles for the bags"
        kinds={@shop.premises.kinds()}
        chosen={@shop.bag_kind}
        on.pick={state.decide(:set_bag_kind(value))}
      />
    </div>
    <p id="bag-takers" class="outcome">
      if not @takers.is_empty() { "This week: {names_of(@takers)}. " }
      if @takers.size < @wanted {
        <span class="danger">
          "You need {@wanted * bag_size} {@shop.bag_kind.label} to fill {@wanted.with_noun("bag", "bags")}."
        </span>
      } else if @shop.bags_a_week > 0 and @wanted == 0 {
        "Everyone has marbles just now."
      }
    </p>
  </section>
}

view Tournament(edit form: CupForm) {
  <section class="tournament">
    <h3>"Chalk-ring tournament"</h3>
    <p class="hint">
      "The whole school watches, and a rare prize makes them keen. "
      "The Open Cup is the better show. The Beginners' Cup thrills the eight worst shots."
    </p>
    if state.game.shop.sponsorship is some(plan) {
      <Poster plan={plan}/>
    } else {
      <SponsorForm form={edit @form}/>
    }
  </section>
}

view Poster(plan: Sponsorship) {
  <div class="poster">
    <MarbleIcon kind={plan.prize}/>
    <p id="poster">
      <strong>{plan.cup.label}</strong> " this week. The prize: one {plan.prize.label}."
      if plan.is_best_of_three { " The final is the best of three." }
    </p>
    <button class="small" on.click={state.decide(:call_off_tournament)}>"Call it off"</button>
  </div>
}

view SponsorForm(edit form: CupForm) {
  // Until the shopkeeper chooses, the prize is the best marble in stock. It's never an edition, so
  // that none is given away by accident.
  live ordinary_kinds = state.stock.kinds().filter(kind => not kind.is_edition())
  live prize = @form.prize
    else @ordinary_kinds.max_by(kind => state.game.school.going_rate(kind))
    else Kind.clay
  live plan = Sponsorship {
    cup: @form.cup,
    prize: @prize,
    is_best_of_three: @form.is_best_of_three,
  }

  <div class="line">
    <select aria-label="Tournament" value={edit @form.cup}>
      for choice in Cup.all { <option value={choice.name}>{choice.label}</option> }
    </select>
    "for one"
    <KindChoice
      label="Prize"
      kinds={state.game.kinds()}
      chosen={@prize}
      on.pick={@form.prize = value}
    />
  </div>
  <label><input type="checkbox" checked={edit @form.is_best_of_three}/>"Best-of-three final"</label>
  <p id="entrants" class="outcome">
    "Likely entrants: {names_of(entrants(state.game.school, @form.cup))}."
  </p>
  <div class="line">
    <button
      class="primary"
      disabled={not state.game.shop.can_sponsor(state.game.school.marbles, @prize)}
      on.click={state.decide(:sponsor(@plan))}
    >
      "Sponsor it for {money(tournament_fee)}"
    </button>
    <small class="danger">
      if state.stock.of(@prize) == 0 {
        "That jar is empty."
      } else if state.game.weeks_since_cup < weeks_to_rest {
        "It will stir them less so soon."
      }
    </small>
  </div>
}

view KindChoice(label: Str, kinds: [Kind], chosen: Kind, on.pick: Kind) {
  <select aria-label={label} value={chosen} on.change={on.pick(value)}>
    for kind in kinds key kind {
      <option value={kind.name}>{kind.label}</option>
    }
  </select>
}
