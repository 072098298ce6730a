# The Shop by the Schoolyard

A game in a web page, drawn in HTML and SVG. Your corner shop is the only source of marbles for sixty
children, who play each other for keeps. Left alone, the best shots win everything, the rest take up
jump rope, and the craze dies. Keep it alive, and the counter can grow into an emporium.

It's written in Stet, whose pages are experimental. It has been tried only in Chromium.

    stet run --watch    # serves it at http://127.0.0.1:8080, and needs Node 22.15 or later
    stet test           # runs the tests, some of which need Chromium
    stet prove          # proves the claims

## How to play

Order boxes and set prices under **Jars**, then **ring the bell** to watch a week in the yard. Give
beginner bags and sponsor tournaments under **Playground**, thin out the hoards under **Buybacks**, and
move to bigger premises under **Grow**. From the Parlor on, commission marbles of your own under **Editions**,
and try to make them Classics. Click a child, or choose them under **Children**, to see their pouch,
their games and their grudges. Aunt Win says what matters most each week, and the records under the yard have
the gossip, the receipt and the charts.

A school year has twelve weeks. The shop closes after three weeks in a row in debt, or three in a row with
fewer than eight children playing. The game is saved in the browser after every move. If a save can't be
read, the page says so and offers a new shop, and the old text is kept under "marble-shop.unread".

## The owner's rules

- **Savings.** An allowance tops a purse up to four allowances at most, and the rest of it goes on sweets. A
  purse that's at that cap or above it, as buybacks can leave it, stays as it is. A purse goes down only when
  its child buys something, and never below nothing.
- **The grandparents' visit.** Each child gets their allowance as usual, and then one more in full, whatever
  the cap.
- **Byes.** The odd one out in a round goes through without playing. With five entrants, the same child does
  so twice, and reaches the final unplayed.
- **Last week's games.** A child's card lists them in order, each with its day or cup, the opponent and the
  marbles won or lost. An opponent who has left keeps their name, and a newcomer has no games. There's no list
  in a new shop, or in a save from before there were lists, until a week is played.
- **The receipt.** "For the week" is exactly the change in the till since the week before ended, or the shop
  opened. A tournament that you called off gets no line, and one that wasn't held shows its fee and its
  refund. In a save from before the receipt had boxes and moves, the next one leaves out those already paid for.
- **Decisions.** One that the shop can afford does just what was asked, so any standing order can be taken back.
- **Beginner bags** hold the kind that was chosen. Among the children with no marbles, they go to the lowest
  grade first, and within a grade to the fewest losses.
- **A child who gets no game** at recess is shown as left out. No bubble covers the crown or another bubble.
- **Two who won't play each other** stand back to back between weeks.
- **The prize,** until you choose one, is the best marble in stock that isn't an edition, or else Clay.

### A best-of-three final

Either cup can be sponsored with the "Best-of-three final" box ticked, for the same fee and the same stir, and
its poster then says so. The box starts unticked, and then the final is one game, as it is for a cup that was
sponsored in an old save. The earlier rounds and the byes are the same either way.

- **The champion** is the first finalist to win two games. One who loses their last marble has lost there and then.
- **Each game is for keeps,** for a stake that's worked out afresh from the pouches. It counts as a win and a
  loss, is listed on both cards, and is acted out in turn, as "Open Cup: the final, game 1" and so on.
- **The gossip** gives the score, with the champion's games first.
- **A grudge can end it early.** The ticket doesn't say so, but the brief's rule comes first: nobody plays someone
  who has beaten them three times, and each game of a final counts toward that. A finalist who refuses the next
  game drops out, as in any round, so the other can be champion at 0–0, 1–0 or 1–1. The yard shows the refusal in
  that game's place, and the gossip adds who refused.

### Editions

**Editions** offers these in order, one a school year at most. An unused year isn't saved up.

| Edition | Costs | Needs at least | Good weeks |
|-|-|-|-|
| Moonstone | $6 | Parlor | 2 |
| Firefly | $12 | Parlor | 3 |
| Sea Glass | $18 | Parlor | 4 |
| Harlequin | $24 | Emporium | 5 |
| Comet | $30 | Emporium | 6 |
| Phoenix | $36 | Emporium | 7 |

- **A commission** is paid from the till, goes on the receipt as "Edition", and at once brings a jar of 24,
  numbered 1 to 24, at 60¢ with no offer. The tab says why when there can't be one. Until then, an edition
  appears only there and in Aunt Win's advice.
- **In play** it's a kind like any other, except that it can't be ordered, kept stocked or put in bags, and
  isn't on the chart of worth. Whoever parts with one, the shop included, gives up their lowest number first.
- **Only 24 are ever made.** Each keeps its number, and is always in exactly one place: the shop, one child's
  pouch, or gone with a leaver.
- **A good week** ends, after any summer, with at least 14 children owning one, and the edition still a Treasure
  in the yard. Good weeks needn't be in a row.
- **A Classic** is an edition that has had its good weeks. It stays one, and has a rosette on the shop's front.
  One that isn't a Classic is **Lost** once fewer than 14 remain in the shop and the pouches, and the gossip
  says so. Both stay in play.
- **Dialogs** that fall due together come in turn: each Classic, the tally once all six are Classic or Lost, and
  summer. The tally comes once. A shop that closes shows only its closing.
- **Aunt Win** mentions an edition that you could commission, warns when one that still needs good weeks is in
  stock below its worth in the yard, and never urges restocking one.
- **Old saves** open with none commissioned, and a game without editions plays out as it did before them.

## The rules that it keeps

A week keeps a record of its sales, buybacks, bags, games, swaps and prize. What's proved of a whole week
is in site/src/rules/accounts.stet, and compares the game before and after with that record.

**Every marble has exactly one owner.** Each is an entry in one register, with one owner. It's proved that
the serial numbers always rise, so no marble is listed twice, and that the pouches and the shop's marbles
are counted rightly from there. It's also proved that a tournament is sponsored only for a prize that the
shop has, and that the counter neither sells that prize nor puts it in a bag.

**The shop is the only source of new marbles.** It's proved that any marble which is new after a week or a
decision belongs to the shop, and that the shop has paid its cost. It's also proved that no marble goes
missing except in summer, and that a summer takes just the sixth grade's. The marbles that a new game
begins with, in the jars and the pouches, are outside these proofs.

**The counter moves just the marbles that it names.** It's proved that a sale, a buyback or a bag moves the
kind and number on record between the shop and that child, and no others. It's proved that bags are of the
chosen kind, and go only to children who have no marbles, one each. Such a child is passed over only when the
week's bags or their jar have run out, and never for one in a higher grade, or in theirs with more losses. Who
comes in and what they choose are only tested.

**Games only transfer marbles.** It's proved that:

- No game, swap, recess or tournament round makes or loses a marble, changes its kind, takes one from the
  shop or touches a purse.
- Two children who meet for a game do play, if both have marbles and neither refuses. The stake goes from
  the loser to the winner, and is a third of the smaller pouch, rounded up, and at most ten.
- A swap moves one marble of each agreed kind, and no other.
- In a recess or a round, a marble leaves only a child who lost or swapped, and goes only to one who won or
  swapped.
- A cup that's held has one champion, who gets one prize from the shop. The finalists are the two entrants who
  weren't knocked out earlier, by losing or by refusing someone who has beaten them three times.
- A final stops just when one has won the games that it needs, one or two, or when the other has lost their
  last marble or refuses after three defeats. That makes the champion, who never has fewer wins in it.
- Each game of a final moves just its stake, worked out from the pouches as they then are, from its loser to
  its winner.
- Over a whole week, the size of each pouch changes by just what's on record.

Over a recess or a week, those proofs count marbles and don't follow each kind. A test does, against a plain
model. Who meets whom, who enters a tournament, who wins a game, which kinds are staked, and that a swap is
found when there is one, are only tested. So is that a longer final leaves the earlier rounds and the stir as
they were.

**Children value each kind by how rarely they have seen it.** It's proved that worth depends on sightings
alone, that a kind which a child has seen less of is never worth less to them, and that one they haven't
seen is worth more than one they have. It's also proved that a sale is at the jar's price and no more than
the buyer's valuation, that a buyback is at the shop's offer and no less than the seller's, and that a swap
happens only if both children value what they get above what they give. It's proved that each marble which
a child gains at the counter, bought or in a bag, counts as a sighting. The exact figures, the other
sightings and how they fade are only tested.

**Children never spend beyond their pocket money.** It's proved that a purse is never below nothing, and
that in a week no child spends more than they brought to school. That's all of their savings, as much of the
allowance as fits under the cap, and one more allowance if the grandparents visit. It's proved that each purse
ends the week with just that, less its purchases and plus its buybacks, so that nothing but a purchase lowers
it, and that a newcomer's is empty. The till is accounted for in the same way. The size of an allowance, and
which weeks have a visit, are only tested.

**The receipt adds up.** It's proved that its total is the change in the till since the week before ended, or
the shop opened, whatever was decided in between. That leaves out the first receipt after an early save, as
above. Which line each sum goes on, and that the spending so far survives a reload, are only tested.

**Children refuse opponents who have beaten them too often.** It's proved that a child refuses exactly
those against whom they count three defeats, and that there's no game, at recess or in a tournament,
if either child refuses. Over a whole week, it's proved that each game adds one to the loser's count, that
no count passes three, and that only a summer lowers one. A summer forgives each rival one defeat, and
clears the counts of those who leave and against them.

**Children who lose everything take up jump rope.** It's proved that the school counts a child as jumping
rope exactly when the register has no marble of theirs. When a child is bored is only tested.

**A decision that the shop can afford does just what was asked.** It's proved that a price, an offer, "Keep
stocked", the number of bags and their kind each become what was chosen, and that nothing else changes, except
that asking to keep an edition stocked or put it in bags does nothing. It's proved that an order brings one
box of that kind if there's a jar for it, that a move goes to the next premises, that a tournament is the one
that was chosen if its prize is in stock and no other is on, and that one which is called off is gone.

**Only 24 of an edition are ever made.** It's proved that each of its numbers from 1 to 24 is always in exactly
one place, which is the shop, one pouch or the list of those gone with a leaver, that it has no other marbles,
and that it has none before it's commissioned. It's proved that no week or decision changes a marble's number,
or an entry on that list. It's proved that a commission goes through exactly when the edition is next, there has
been none that year, and the shop has the premises and the money, and that it brings 24 at 60¢ with no offer.
It's proved that the register, asked for one of an owner's, picks their lowest number. That each sale, stake,
swap, buyback and prize moves that one, and that the list names the right leaver, are only tested.

**An edition is a Classic exactly when it has had its good weeks, and stays one.** It's proved that a week adds
one good week just when it ends, after any summer, with at least 14 owners and a worth in the yard of 35¢ or
more, and that no decision adds or removes one. It's proved that an edition is a Classic exactly when it has as
many as the table asks, that no week or decision undoes that, and that any other is Lost exactly when fewer than
14 remain. Working out the yard's worth from the children's is only tested, and so are the rosettes, and which
dialogs fall due in what order.

It's also proved that nothing the shopkeeper decides between weeks takes the till into debt, or changes a
child or a marble that already exists, and that a decision moves money only for a box, a tournament's fee, an
edition or new premises. The shop moves only when that's what was decided, and a week leaves its prices and
standing orders alone. It's proved that the shop closes after three weeks in a row in debt, or three with
fewer than eight playing, that no decision puts that off, and that no week is played afterward. It's proved
that "Start over" needs a yes first, and that "Try again" leaves a shop that's open alone.

### Where the proofs stop

- They're about calls that return. That a week never panics is only tested, with generated decisions.
- They reach as far as the saved game's methods, in saved.stet, and nothing else can change a part of it.
  The compiler also checks, by the claims in app.stet, that no handler calls the rules out of turn or makes a
  new game unasked. state.stet could still put back a whole save from earlier, and that it doesn't is only
  tested.
- A save is checked at run time, as it's read, for its serial numbers, purses, counts of defeats, the
  tournament's prize, the ledger's rows, the bags' kind and the editions' numbers. Nothing checks that honest
  play could have led to it, so a player who edits it can cheat, or overflow a sum.
- That each control on the page makes the decision that it names is only tested, and so is which jars are
  topped up after a week.
- All that the page shows is only tested, with the lists of games, a final's score and the bubbles' places,
  and so are keenness and the game's balance. Whole games are played by a shopkeeper who only sells, and loses,
  and by one who looks after the playground, and wins.

## Where the brief was silent

- Worth depends on rarity alone. A Dragon's Eye costs the shop more than a Clay, but a child who has seen
  neither values them the same.
- Both children stake a third of the smaller pouch, up to ten marbles. With one marble a game, the best
  shots never pulled ahead.
- Each summer the sixth grade leaves with its marbles, which is the only way that any leave the game.
- A child sells at most twelve marbles a week, and first those whose offer is furthest above their worth. So
  the offer that brings in one kind can depend on the offers for the others.
- While a week is acted out, only the yard follows it. The rest of the page shows the week's start.
- Children who tie for a bag, with the same grade and losses, get one in the order of their seats.
- A swap, a bye and a walkover aren't games, so a card doesn't list them. Nor does it count a cup's prize.
- Anyone who wanted a game at recess and got none is "Left out", whether they were refused or the odd one out.
- When several things stand in the way of a commission, the tab names the premises first, then the year, then
  the money. It lists the next edition, then those commissioned from the newest down, then those to come.
- Aunt Win adds her mention of an edition to her other advice, unless the shop is about to close. Her warning
  about a cheap one comes ahead of all else that isn't urgent.
- A marble that's set aside as a prize isn't in stock, but it does count among those that remain.
- Editions are in "Who owns what", under their own numbers, and in the gossip about treasures. They get no jar in
  the shop's window.
- A newcomer never has the name of a child who left that summer.
- A child who has marbles but has lost interest reads comics, and is counted as bored.

## The code

In site/src, rules/ is the simulation, and has no vars or views. yard/ draws it, counter/ has the
shopkeeper's controls, and records/ has the gossip, the roll and the charts. state.stet holds the game.
save_before_editions.json is a real save from the release before editions, which a test opens.
proofs/found keeps the proofs that took a long search, and `stet prove` writes it.

The page uses Stet's look, icons, tabs, dialogs, tooltips and data table. It leaves out toasts, since the
week's news has to stay while you plan, and shortcuts, since the bell keeps the focus and Enter rings it
again. It leaves out zoomable too, since the yard is meant to be seen whole, and the roll opens any
child's card on a small screen. An edition's 24 numbers are a plain list, with nothing to sort or search.
