// The steps from a corner counter to an emporium.
import ../money { money }
import ../rules/kinds { Kind }
import ../rules/shop { Premises }
import ../state
import ../yard/marble_art { MarbleIcon }

pub view Grow() {
  <p class="hint">"Each move brings kinds that no child has seen, and a higher rent."</p>
  <ol>
    for premises in Premises.all { <Step premises={premises}/> }
  </ol>
}

view Step(premises: Premises) {
  shop = state.game.shop

  <li id="premises-{premises.name}" class.is-ahead={Int(premises) > Int(shop.premises)}>
    <div>
      <h3>{premises.label}</h3>
      <small>"{money(premises.rent)} a week in rent"</small>
    </div>
    if premises == shop.premises {
      <strong class="here">"You are here"</strong>
    } else if premises == shop.premises.next() {
      <button class="primary" disabled={not shop.can_expand()} on.click={state.decide(:expand)}>
        "Move in for {money(premises.price)}"
      </button>
    } else if Int(premises) > Int(shop.premises) {
      <span>{money(premises.price)}</span>
    }
    <p class="kinds">
      for kind in new_kinds(premises) key kind {
        <span><MarbleIcon kind={kind}/> " {kind.label}"</span>
      }
    </p>
  </li>
}

fn new_kinds(premises: Premises) -> List<Kind> {
  before = Premises.all.get(Int(premises) - 1)?.jar_count else 0
  premises.kinds().filter(kind => Int(kind) >= before)
}
