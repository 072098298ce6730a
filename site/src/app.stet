import widgets/dialog
import widgets/tooltips
import ./counter/panel { Counter }
import ./milestone { MilestoneDialog }
import ./records/child_card { ChildCard }
import ./records/records { Records }
import ./rules/calendar
import ./rules/marbles { Seat }
import ./stage { Stage }
import ./state
import ./top_bar { TopBar }
import ./yard/marble_art

action ask_to_start_over() {
  skip if running

  is_sure = await dialog.confirm(
    "Start over?",
    detail: "This shop and its school will be gone for good.",
    accept: "Open a new shop",
    is_destructive: true,
  )
  if is_sure { state.start_over() }
}

view Page() {
  var inspected: Seat? = none

  // After the summer, the seat may be another child's.
  task close_card {
    restart on calendar.year_of(state.game.week)

    @inspected = none
  }

  <div class="page light">
    <marble_art.Definitions/>
    <TopBar/>
    <main>
      <Stage on.pick={@inspected = value}/>
      <Counter/>
      <Records on.pick={@inspected = value}/>
      <footer>
        "Your shop is saved in this browser. "
        <button class="link" on.click={ask_to_start_over()}>"Start over"</button>
      </footer>
    </main>
    if @inspected is some(seat) { <ChildCard seat={seat} on.close={@inspected = none}/> }
    if state.milestone is some(milestone) { <MilestoneDialog milestone={milestone}/> }
    <tooltips.Tooltips/>
    <dialog.ConfirmDialog/>
  </div>
}
