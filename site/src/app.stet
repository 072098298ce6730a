import ./state
import ./yard/marble_art
import ./yard/yard { Yard }

view Page() {
  <div class="page light">
    <marble_art.Definitions/>
    <header class="top">
      <h1>"The Shop by the Schoolyard"</h1>
    </header>
    <main>
      <div class="stage"><Yard game={state.game} scene={state.yard}/></div>
    </main>
  </div>
}
