// The bar along the top: the date, the till, the craze and the bell.
import icons { Icon }
import ./help { Help }
import ./money { money }
import ./rules/calendar
import ./rules/child { Pastime }
import ./rules/marbles { child_count }
import ./state
import ./yard/marble_art { MarbleIcon }

pub view TopBar() {
  var shows_help = false

  week = state.game.week

  <header class="top-bar">
    <h1><MarbleIcon kind={:cats_eye}/>"The Shop by the Schoolyard"</h1>
    <button
      class="help"
      aria-label="How to play"
      data-tip="How to play"
      on.click={@shows_help = true}
    >
      "?"
    </button>
    <dl>
      <div>
        <dt>"Year {calendar.year_of(week)} · {calendar.term_of(week).label}"</dt>
        <dd id="date">"Week {calendar.week_in_year(week)} of {calendar.weeks_a_year}"</dd>
      </div>
      <div>
        <dt>"Till ({money(state.game.shop.premises.rent)} rent)"</dt>
        <dd id="till" class.owing={state.game.shop.till < 0}>{money(state.game.shop.till)}</dd>
      </div>
      <Craze/>
    </dl>
    if state.has_closed {
      <button class="bell" on.click={state.try_again()}>"Try again"</button>
    } else {
      <Bell/>
    }
  </header>
  if @shows_help { <Help on.close={@shows_help = false}/> }
}

view Craze() {
  live pastimes = state.game.school.pastimes()

  fn count(pastime: Pastime) -> Int { @pastimes.count(other => other == pastime) }

  <div class="craze">
    <dt id="idlers">"{count(:comics)} bored · {count(:rope)} jumping rope"</dt>
    <dd>
      <span id="players">"{count(:marbles)} playing"</span>
      <span class="meter" aria-hidden="true">
        for pastime in Pastime.all {
          <span
            class="at-{pastime.name}"
            style.width="{F64(count(pastime) * 100) / F64(child_count)}%"
          ></span>
        }
      </span>
    </dd>
  </div>
}

// This is one button with two jobs, so that it keeps the focus from week to week.
view Bell() {
  fn press() {
    if state.is_showing_week { return state.skip_ahead() }
    state.ring_bell()
    if state.is_showing_week { Window.scroll_into_view("stage") }
  }

  <button class="bell" on.click={press()}>
    if state.is_showing_week {
      <Icon name={icons.fast_forward}/>
      "Skip ahead"
    } else {
      <Icon name={icons.bell}/>
      "Ring the bell"
    }
  </button>
}
