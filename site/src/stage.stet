// The yard, with a caption that says what's going on in it.
import ./rules/marbles { Seat }
import ./state { Pace }
import ./yard/yard { Yard }

pub view Stage(on.pick: Seat) {
  outlook = state.game.outlook()

  <section
    id="stage"
    class="stage"
    aria-label="The yard"
    style.--beat="{max(state.pace.beat_ms, 800)}ms"
  >
    <Yard game={state.game} scene={state.yard} on.pick={on.pick(value)}/>
    <footer>
      <p id="caption" role="status">
        if state.is_showing_week {
          <strong>{state.yard.caption}</strong>
        } else if state.has_closed {
          <strong>"The shop has closed."</strong>
        } else {
          <strong>"Coming up: {outlook.label}. "</strong>
          {outlook.detail}
        }
      </p>
      <div class="segmented" role="group" aria-label="Pace">
        for pace in Pace.all {
          <button class="small" aria-pressed={pace == state.pace} on.click={state.set_pace(pace)}>
            {pace.label}
          </button>
        }
      </div>
    </footer>
  </section>
}
