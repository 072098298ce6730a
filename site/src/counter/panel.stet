// The shopkeeper's side of the counter, where every decision is made.
import widgets/tabs
import ../state
import ./buybacks { Buybacks }
import ./growth { Growth }
import ./jars { Jars }
import ./playground { Playground }

table Drawer | label: Str {
  jars       | "Jars"
  buybacks   | "Buybacks"
  playground | "Playground"
  premises   | "Grow"
}

pub view Counter() {
  var drawer = Drawer.jars

  <section class="sheet counter" aria-label="Your counter">
    <tabs.Tabs
      id="counter"
      aria-label="Your counter"
      items={Drawer.all}
      selected={@drawer}
      on.select={@drawer = value}
    >
      view label(drawer) { {drawer.label} }
    </tabs.Tabs>
    <tabs.Panel id="counter">
      <fieldset class="bare" disabled={not state.is_open}>
        match @drawer {
          :jars => <Jars/>
          :buybacks => <Buybacks/>
          :playground => <Playground/>
          :premises => <Growth/>
        }
      </fieldset>
    </tabs.Panel>
  </section>
}
