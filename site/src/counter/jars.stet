// The jars, where the shopkeeper orders marbles and sets their prices.
import ../money { money }
import ../rules/kinds { Kind }
import ../rules/marbles { child_count }
import ../rules/rarity { admirers, rarity_at }
import ../rules/shop { max_price }
import ../state
import ../yard/marble_art { Marble }
import ./stepper { Stepper }

// The picture of a jar is full at this many marbles.
const jar_capacity = 28

pub view Jars() {
  <ul class="jars">
    for kind in state.game.kinds() key kind { <JarRow kind={kind}/> }
  </ul>
  <p class="hint">
    "A price is fair to the children who think that a marble is worth it. "
    "A jar that's kept stocked is topped up after each week, until it holds more than left it."
  </p>
}

view JarRow(kind: Kind) {
  live stock = state.stock.of(kind)
  live price = state.game.shop.jar(kind).price
  live rate = state.game.school.going_rate(kind)

  <li id="jar-{kind.name}">
    <JarPicture kind={kind} stock={@stock}/>
    <div class="title">
      <h3>{kind.label}</h3>
      <span class="rarity is-{rarity_at(@rate).name}">{rarity_at(@rate).label}</span>
      <span class="rate">
        "worth " <strong>{money(@rate)}</strong> <span class="wide-only">" in the yard"</span>
      </span>
    </div>
    <div class="controls">
      <span class="caption">"Price"</span>
      <Stepper
        label="{kind.label} price"
        amount={@price}
        low={1}
        high={max_price}
        unit="¢"
        on.pick={state.decide(:set_price(kind, value))}
      />
      if kind.is_edition() {
        <span class="limited">"Limited edition"</span>
      } else {
        <button
          class="small"
          aria-label="Order {kind.box_size} {kind.label} for {money(kind.box_cost())}"
          disabled={not state.game.shop.can_order(kind)}
          on.click={state.decide(:order_box(kind))}
        >
          "Order {kind.box_size} for {money(kind.box_cost())}"
        </button>
      }
    </div>
    <SmallPrint kind={kind}/>
  </li>
}

view SmallPrint(kind: Kind) {
  live jar = state.game.shop.jar(kind)
  live admirer_count = admirers(state.game.school, kind, @jar.price)

  <div class="small-print">
    <span class="admirers" class.danger={@admirer_count < 10}>
      "fair to {@admirer_count} of {child_count}"
    </span>
    if state.last_week is some(report) {
      <span class="sold">"{report.receipt().sold.of(kind)} just sold"</span>
    }
    if not kind.is_edition() {
      <label>
        <input
          type="checkbox"
          aria-label="Keep {kind.label} stocked"
          checked={@jar.is_kept_stocked}
          on.change={state.decide(:keep_stocked(kind, checked))}
        />
        "Keep stocked"
      </label>
    }
  </div>
}

view JarPicture(kind: Kind, stock: Int) {
  <svg class="jar" viewBox="0 0 52 78" role="img" aria-label="{stock} in the jar">
    <path class="glass" d="M13 8v4q-10 3-10 12v44q0 8 8 8h30q8 0 8-8v-44q0-9-10-12v-4Z"/>
    for at in 0..min(stock, jar_capacity) {
      (row, place) = (at / 4, at % 4)
      <Marble kind={kind} x={9 + place * 10 + row % 2 * 4} y={70 - row * 8} radius={5.0}/>
    }
    <rect class="lid" x="10" y="2" width="32" height="8" rx="2"/>
    <rect class="tag" class.is-empty={stock == 0} x="11" y="21" width="30" height="17" rx="3"/>
    <text class="stock" x="26" y="34">{stock}</text>
  </svg>
}
