// The shop's offers for the children's spare marbles.
import ../money { money }
import ../rules/counter { lowest_ask, marbles_kept, spares_on_offer }
import ../rules/craze { fair_share, top_five_share }
import ../rules/shop { max_price }
import ../state
import ../yard/marble_art { MarbleIcon }
import ./stepper { Stepper }

pub view Buybacks() {
  live on_offer = spares_on_offer(state.game.school, state.game.shop)

  <p class="hint">
    "The five biggest pouches hold "
    <strong id="top-share">"{top_five_share(state.game.school)}%"</strong>
    " of the yard's marbles. Much over {fair_share}%, everyone loses heart. Children with more than "
    "{marbles_kept} will sell you the kinds they're tired of, and those go back in your jars. "
    "This week's rent of {money(state.game.shop.premises.rent)} is kept back, and never spent on them."
  </p>
  <ul class="offers">
    for kind in state.game.kinds() key kind {
      offer = state.game.shop.jar(kind).offer
      count = @on_offer.of(kind)
      <li id="offer-{kind.name}">
        <MarbleIcon kind={kind}/>
        <div>
          <strong>{kind.label}</strong>
          <small>
            if kind.is_edition() { "Limited edition" } else { "{money(kind.cost)} wholesale" }
          </small>
        </div>
        <span class="sellers">
          if count > 0 {
            <strong>"about {count}, for {money(count * offer)}"</strong>
          } else if lowest_ask(state.game.school, state.game.shop, kind) is some(ask) {
            "sellers from {money(ask)}"
          } else {
            "none to spare"
          }
        </span>
        <Stepper
          label="{kind.label} offer"
          amount={offer}
          low={0}
          high={max_price}
          unit="¢"
          on.pick={state.decide(:set_offer(kind, value))}
        />
      </li>
    }
  </ul>
}
