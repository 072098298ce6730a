// What the shopkeeper can find out about the playground.
import widgets/tabs
import ./gossip { Gossip }

table Book | label: Str {
  gossip   | "Last week"
}

pub view Records() {
  var book = Book.gossip

  <section class="sheet" aria-label="Your records">
    <tabs.Tabs
      id="records"
      aria-label="Your records"
      items={Book.all}
      selected={@book}
      on.select={@book = value}
    >
      view label(book) { {book.label} }
    </tabs.Tabs>
    <tabs.Panel id="records">
      match @book {
        :gossip => <Gossip/>
      }
    </tabs.Panel>
  </section>
}
