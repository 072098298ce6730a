// What the shopkeeper can find out about the playground.
import widgets/tabs
import ../rules/marbles { Seat }
import ./last_week { LastWeek }
import ./ledger { Ledger }
import ./pouches { Pouches }
import ./roll { Roll }

table Book  | label: Str {
  last_week | "Last week"
  children  | "Children"
  pouches   | "Who owns what"
  ledger    | "Ledger"
}

pub view Records(on.pick: Seat) {
  var book = Book.last_week

  <section class="sheet" aria-label="Your records">
    <tabs.Tabs
      id="records"
      aria-label="Your records"
      items={Book.all}
      selected={@book}
      on.select={@book = value}
    >
      view label(book) { {book.label} }
    </tabs.Tabs>
    <tabs.Panel id="records">
      match @book {
        :last_week => <LastWeek/>
        :pouches => <Pouches on.pick={on.pick(value)}/>
        :ledger => <Ledger/>
        :children => <Roll on.pick={on.pick(value)}/>
      }
    </tabs.Panel>
  </section>
}
