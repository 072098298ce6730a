import widgets/dialog
import widgets/tooltips
import ./counter/panel { Counter }
import ./milestone { MilestoneDialog }
import ./records/child_card { ChildCard }
import ./records/records { Records }
import ./rules/calendar
import ./rules/child { Child }
import ./rules/counter
import ./rules/craze
import ./rules/game { Game }
import ./rules/keeps
import ./rules/marbles { Register, Seat }
import ./rules/shop { Shop }
import ./rules/tournament
import ./saved { Saved }
import ./stage { Stage }
import ./state
import ./top_bar { TopBar }
import ./yard/marble_art

// The claims about a week or a decision say nothing of other code. These cover every handler, and
// leave each way of changing a marble, a purse or a grudge to the functions that account for it.
claim never uses Register.deliver except [Game.new, Shop.order_box]
claim never uses Register.make_edition except [Game.commission]
claim never uses Register.hand_over except [Game.new, counter.open_up, keeps.swap]
claim never uses Register.award except [keeps.play, tournament.hold]
claim never uses Register.carry_off except [craze.summer]
claim never uses Child.collect_allowance except [Game.play_week]
claim never uses Child.pay except [counter.serve]
claim never uses Child.receive except [counter.buy_back]
claim never uses Child.note_defeat except [keeps.play]
claim never uses Child.forget_rival except [craze.summer]
claim never uses Child.move_up except [craze.summer]

// And those run only as part of a week, which is played only by way of the saved game.
claim never uses counter.open_up except [Game.play_week]
claim never uses counter.serve except [Game.play_week]
claim never uses counter.buy_back except [Game.play_week]
claim never uses keeps.play except [Game.play_week]
claim never uses keeps.swap except [Game.play_week]
claim never uses tournament.hold except [Game.play_week]
claim never uses craze.summer except [Game.play_week]
claim never uses Game.play_week except [Saved.play_week]

// Only the bell plays one, so no control can go around its pause.
claim never uses Saved.play_week except [state.ring_bell]

// A new game is made only for a first visit, after a closing, or if the player has just agreed.
claim before state.start_over() { dialog.confirm returned true }
claim never uses Saved.new except [state.first_game, state.start_over, Saved.try_again]

action ask_to_start_over() {
  skip if running

  is_sure = await dialog.confirm(
    "Start over?",
    detail: "This shop and its school will be gone for good.",
    accept: "Open a new shop",
    is_destructive: true,
  )
  if is_sure { state.start_over() }
}

view Page() {
  var inspected: Seat? = none

  // After the summer, or in a new game, the seat may be another child's.
  task close_card {
    restart on calendar.year_of(state.game.week), state.game.seed

    @inspected = none
  }

  <div class="page light">
    <marble_art.Definitions/>
    <TopBar/>
    if state.is_save_unreadable {
      <p id="unreadable" role="alert">
        "Your saved shop couldn't be read, so this is a new one. Your first move will replace it."
      </p>
    }
    <main>
      <Stage on.pick={@inspected = value}/>
      // The keys clear what was chosen or typed for one shop when another opens.
      <Counter key={state.game.seed} on.pick={@inspected = value}/>
      <Records key={state.game.seed} on.pick={@inspected = value}/>
      <footer>
        "Your shop is saved in this browser. "
        <button class="link" on.click={ask_to_start_over()}>"Start over"</button>
      </footer>
    </main>
    if @inspected is some(seat) { <ChildCard seat={seat} on.close={@inspected = none}/> }
    if state.milestone is some(milestone) {
      <MilestoneDialog key={milestone} milestone={milestone}/>
    }
    <tooltips.Tooltips/>
    <dialog.ConfirmDialog/>
  </div>
}
