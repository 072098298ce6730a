// The shopkeeper's side of the counter, where every decision is made.
import widgets/tabs
import ../rules/marbles { Seat }
import ../state
import ./advice { advice }
import ./buybacks { Buybacks }
import ./editions { Editions }
import ./grow { Grow }
import ./jars { Jars }
import ./playground { CupForm, Playground }

table Drawer | label: Str {
  jars       | "Jars"
  buybacks   | "Buybacks"
  playground | "Playground"
  grow       | "Grow"
  editions   | "Editions"
}

pub view Counter(on.pick: Seat) {
  var drawer = Drawer.jars

  // It's kept here so that it outlasts a visit to another drawer.
  var cup_form = CupForm {}

  task clear_cup_form {
    run while state.game.shop.sponsorship is not none

    @cup_form = CupForm {}
  }

  <section class="sheet counter" aria-label="Your counter">
    <Note/>
    <tabs.Tabs
      id="counter"
      aria-label="Your counter"
      items={Drawer.all}
      selected={@drawer}
      on.select={@drawer = value}
    >
      view label(drawer) { {drawer.label} }
    </tabs.Tabs>
    <tabs.Panel id="counter">
      // An owner's card can be opened at any time, so Editions disables its own button.
      <fieldset class="bare" disabled={not state.is_open and @drawer != :editions}>
        match @drawer {
          :jars => <Jars/>
          :buybacks => <Buybacks/>
          :playground => <Playground form={edit @cup_form}/>
          :grow => <Grow/>
          :editions => <Editions on.pick={on.pick(value)}/>
        }
      </fieldset>
    </tabs.Panel>
  </section>
}

view Note() {
  live note = advice(state.game)

  <aside class.urgent={@note.is_urgent}>
    <svg viewBox="-22 -24 44 44" aria-hidden="true">
      <path d="M-17 22q2-13 17-13t17 13Z" fill="#7a5aa6"/>
      <circle cy="-16" r="6" fill="#d8d5d0"/>
      <circle cy="-2" r="13" fill="#d8d5d0"/>
      <path d="M-11-1q7-2 11-8q4 6 11 8a11 12 0 0 1-22 0Z" fill="#e9b98f"/>
      <path
        d="M-1 1a3.5 3.5 0 1 0 0 .1h2a3.5 3.5 0 1 0 0-.1M-3 7q3 2 6 0"
        fill="none"
        stroke="#4a3326"
      />
    </svg>
    <p><strong>"Aunt Win: "</strong><span id="advice">{@note.text}</span></p>
  </aside>
}
