// A small number that can be typed, or nudged up and down.
import icons { Icon }

pub view Stepper(label: Str, amount: Int, low: Int, high: Int, unit: Str = "", on.pick: Int) {
  <div class="stepper">
    <button aria-label="Lower {label}" disabled={amount <= low} on.click={on.pick(amount - 1)}>
      <Icon name={icons.minus}/>
    </button>
    <input
      aria-label={label}
      inputmode="numeric"
      value={amount}
      on.change={on.pick(value.clamp(low, high))}
    />
    <span class="unit" aria-hidden="true">{unit}</span>
    <button aria-label="Raise {label}" disabled={amount >= high} on.click={on.pick(amount + 1)}>
      <Icon name={icons.plus}/>
    </button>
  </div>
}
