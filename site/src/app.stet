import ./counter/panel { Counter }
import ./stage { Stage }
import ./top_bar { TopBar }
import ./yard/marble_art

view Page() {
  <div class="page light">
    <marble_art.Definitions/>
    <TopBar/>
    <main>
      <Stage/>
      <Counter/>
    </main>
  </div>
}
