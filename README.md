# The Shop by the Schoolyard

A game in a web page, drawn in HTML and SVG. Your corner shop is the only source of marbles for sixty
children, who play each other for keeps. Left alone, the best shots win everything, the rest take up
jump rope, and the craze dies. Keep it alive, and the counter can grow into an emporium.

It's written in Stet, whose pages are experimental. It has been tried only in Chromium.

    stet run --watch    # serves it at http://127.0.0.1:8080, and needs Node 22.15 or later
    stet test           # runs the tests, two of which need Chromium
    stet prove          # proves the claims

## How to play

Order boxes and set prices under **Jars**, then **ring the bell** to watch a week in the yard. Give
beginner bags and sponsor tournaments under **Playground**, thin out the hoards under **Buybacks**, and
move to bigger premises under **Grow**. Click a child to see their pouch and their grudges. Aunt Win says
what matters most each week, and the records under the yard have the gossip and the charts.

A school year has twelve weeks. The shop closes after three weeks in a row in debt, or with fewer than
eight children playing. The game is saved in the browser after every move.

## The rules that it keeps

**Every marble has exactly one owner.** Each is an entry in one register, with one owner, and the jars
and pouches are counted from there. It's proved that the serial numbers always rise, so no marble is
listed twice. The counting is only tested.

**Games only transfer marbles.** It's proved that no game, swap, recess or tournament round makes or
loses a marble, changes its kind, takes one from the shop or touches a purse, and that a game moves
marbles only from its loser to its winner. That games do get played, for the right stake, is only tested.
So is the count over whole weeks, with their sales, prizes and summers.

**Children value each kind by how rarely they have seen it.** It's proved that a kind which a child has
seen less of is never worth less to them, that a sale is at the jar's price and no more than the buyer's
valuation, and that a swap happens only if both children value what they get above what they give. The
exact figures, and how sightings are counted and fade, are only tested.

**Children never spend beyond their pocket money.** It's proved that a purse is never below nothing, that
a visit to the shop costs no more than the purse held, and that the till gains exactly what the purse
loses. A purse holds savings and the proceeds of buybacks too. Paying the allowance once a week is only
tested.

**Children refuse opponents who have beaten them too often.** It's proved that every game adds one to the
loser's count of defeats by that winner, that no count passes three, and that there's no game if either
child refuses. Tournaments use the same function for their games. Each summer forgives one defeat, which
is only tested.

**Children who lose everything take up jump rope.** It's proved that a child's pastime is the rope exactly
when the number of marbles that it's given is 0. Passing it the right number is only tested.

It's also proved that nothing the shopkeeper decides between weeks takes the till into debt, or changes a
child or a marble that already exists.

All that the page shows is only tested, and so is the game's balance. Whole games are played by a
shopkeeper who only sells, and loses, and by one who looks after the playground, and wins.

## Where the brief was silent

- Worth depends on rarity alone. A Dragon's Eye costs the shop more than a Clay, but a child who has seen
  neither values them the same.
- Both children stake a third of the smaller pouch, up to ten marbles. With one marble a game, the best
  shots never pulled ahead.
- Each summer the sixth grade leaves with its marbles, which is the only way that any leave the game.
- A child saves up to four weeks' pocket money, and the rest goes on sweets.
- A child who has marbles but has lost interest reads comics, and is counted as bored.

## The code

In site/src, rules/ is the simulation, and has no vars or views. yard/ draws it, counter/ has the
shopkeeper's controls, and records/ has the gossip, the roll and the charts. state.stet holds the game.

The page uses Stet's look, icons, tabs, dialogs, tooltips and data table. It leaves out toasts, since the
week's news has to stay while you plan, and shortcuts, since the bell keeps the focus and Enter rings it
again. It leaves out zoomable too, since the yard is meant to be seen whole, and the roll opens any
child's card on a small screen.
