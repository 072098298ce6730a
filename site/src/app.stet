import widgets/dialog
import ./counter/panel { Counter }
import ./records/records { Records }
import ./stage { Stage }
import ./state
import ./top_bar { TopBar }
import ./yard/marble_art

action ask_to_start_over() {
  skip if running

  is_sure = await dialog.confirm(
    "Start over?",
    detail: "This shop and its school will be gone for good.",
    accept: "Open a new shop",
    is_destructive: true,
  )
  if is_sure { state.start_over() }
}

view Page() {
  <div class="page light">
    <marble_art.Definitions/>
    <TopBar/>
    <main>
      <Stage/>
      <Counter/>
      <Records/>
      <footer>
        "Your shop is saved in this browser. "
        <button class="link" on.click={ask_to_start_over()}>"Start over"</button>
      </footer>
    </main>
    <dialog.ConfirmDialog/>
  </div>
}
