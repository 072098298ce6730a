# The Shop by the Schoolyard

This is a game in a web page. Your corner shop is the only source of marbles for sixty children, who
play each other for keeps. Left alone, the best shots win everything, the rest take up jump rope, and
the craze dies. Keep it alive, and your counter can grow into an emporium.

## Start it

The game is written in Stet, and needs Node 22.15 or later. Run this in the project's folder, and then
open http://127.0.0.1:8080.

    stet run --watch

## Play your first week

1. Look at **Jars**. You have $5.00, 30 Clay priced at 6¢, 20 Cat's Eyes priced at 12¢, and an empty
   jar for Peppermints.
2. Children pay most for what they've seen least. Nobody has seen a Peppermint, so it's worth 60¢ to
   them. Press **Order 10 for 80¢** at that jar, which leaves you $4.20.
3. Press **Ring the bell**. The children shop, and then play at four recesses. Press **Skip ahead** if
   you'd rather not watch.
4. Read the gossip and the receipt under the yard. The receipt has 80¢ for your box and 60¢ of rent.
   Your sales depend on the children, who are different in each new shop.
5. Click a child, or choose one under **Children**, to see their pouch, their games and their grudges.

From then on, Aunt Win says what matters most each week. Give beginner bags and sponsor cups under
**Playground**, thin out the hoards under **Buybacks**, and move to bigger premises under **Grow**.
From the Parlor on, you can commission marbles of your own under **Editions**. A school year has twelve
weeks, and the game is saved in your browser after every move.

## What's proved, and what's only tested

It's proved that every marble has exactly one owner, that games only transfer marbles, and that the
till adds up. It's also proved that children value each kind by how rarely they've seen it, never spend
beyond their pocket money, and refuse anyone who has beaten them three times. And it's proved that
the page can't move a marble, or change a purse or a grudge, except by a decision, a week, a new game or
loading a save.

All that the page shows is only tested, and so are saving and the children's keenness. The proofs are
about weeks and decisions that finish, and that none crashes is only tested, with generated decisions.
The balance is tested by whole games, in which a shopkeeper who only sells loses, and one who looks
after the playground wins.

These commands prove the claims and run the tests. The tests take a few minutes, and some need Chromium.

    stet prove
    stet test

## The rules

Each rule is listed as proved or as only tested. "On record" means in the record that a week keeps of
its sales, buybacks, bags, games, swaps and prize.

### Marbles and their owners

Proved:

- Each marble is listed once in one register, with one owner, and the pouches and jars are counted
  rightly from there.
- Once a game has begun, any new marble goes to the shop, which pays its cost.
- No marble leaves the game except in summer, when the sixth grade leaves with just its own.
- A sale, a buyback or a bag moves the kind and number on record between the shop and that child, and
  no others.
- Over a week, the size of each pouch changes by just what's on record, unless its child leaves.
- A child jumps rope exactly when they have no marbles.

Only tested:

- The count of each kind in a pouch also follows the record, over a whole recess or week.
- A child who has marbles but has lost interest reads comics, and is counted as bored.
- A newcomer never has the name of a child who left that summer.

### Worth and sales

Proved:

- What a kind is worth to a child depends only on how many they've seen, and not on what it costs the
  shop. One that they've seen less of is never worth less, and one that they haven't seen is worth more
  than one that they have.
- A child counts each marble that they buy, or get in a bag, as seen.
- A sale is at the jar's price, and never for more than the marble is worth to the buyer.

The exact figures, what else a child sees and how they forget it are only tested. So are the yard's
worth, who comes in, and what they choose.

### Pocket money

Proved:

- An allowance tops a purse up to four allowances at most, and the rest goes on sweets. A purse that's
  at that cap or above it, as buybacks can leave it, stays as it is.
- When the grandparents visit, each child gets their usual allowance and then one more in full,
  whatever the cap.
- No child spends more in a week than they brought to school, and no purse is ever below nothing.
- A child ends the week with what they brought, less what they bought and plus what they sold back. A
  newcomer's purse is empty.

The size of an allowance, and which weeks have a visit, are only tested.

### Decisions

Proved:

- A decision that the shop can afford does just what was asked. A price, an offer, "Keep stocked", the
  number of bags and their kind each become what was chosen, so any of them can be taken back.
- An order brings one box of that kind, if the shop has the money and a jar for it.
- The shop moves only when you decide to, and then to the next premises.
- No decision changes a child, or a marble that already exists, and no week changes a price or a
  standing order.

It's only tested that each control makes the decision that it names, and which jars are topped up.

### The till and the receipt

Proved:

- In a week, the till gains just the sales and any refunded fee, and loses just the buybacks, the rent
  and the restocking.
- Between weeks, it changes only for a box, a cup's fee, an edition or new premises. No decision takes
  it into debt.
- The receipt's total, "For the week", is exactly the change in the till since the week before ended,
  or the shop opened. The exception is the first receipt after a save from before it had boxes and
  moves, which leaves out those already paid for.

Which line each sum goes on is only tested. A commission is on the line "Edition". A cup that you
called off gets no line, and one that wasn't held shows its fee and its refund.

### Buybacks

Proved:

- A buyback is at the shop's offer, and never for less than the marble is worth to the seller.
- The shop buys a marble back only if the till still holds this week's rent afterward, so a week with a
  buyback never ends in debt.

Only tested:

- The shop does buy what it can afford. A marble that it can't afford is passed over, and a cheaper one
  may still be bought.
- A child sells at most twelve marbles a week, and first those whose offer is furthest above their
  worth. So the offer that brings in one kind can depend on the offers for the others.

### Beginner bags

Proved:

- Bags hold the chosen kind, and go only to children who have no marbles, one each.
- Such a child goes without only when the bags or their jar have run out. The lowest grade comes first,
  and within a grade, the fewest losses.

It's only tested that a child's wins and losses are counted rightly, and that children who tie for a
bag get one in the order of their seats.

### Games and swaps

Proved:

- No game or swap makes or loses a marble, changes its kind, takes one from the shop or touches a purse.
- Two children who meet for a game do play, if both have marbles and neither refuses.
- Both stake a third of the smaller pouch, rounded up, and at most ten. The loser's stake goes to the
  winner.
- A swap moves one marble of each agreed kind, and no other. It happens only if both children value
  what they get above what they give.
- In a recess or a cup's round, a marble leaves only a child who lost or swapped, and goes only to one
  who won or swapped.

Who meets whom, who wins, which kinds are staked, and that a swap is found when there is one, are only
tested.

### Grudges

Proved:

- A child refuses exactly those against whom they count three defeats. There's no game, at recess or
  in a cup, if either child refuses.
- Each game adds one to the loser's count against the winner, and no count passes three.
- Only a summer lowers a count. It forgives each rival one defeat, and clears all counts to do with a
  leaver.

### Cups and their finals

Proved:

- A cup is sponsored just as it was chosen, if the shop has the fee and the prize, and no other cup is
  on. The prize is then set aside and isn't in stock, so sales and bags always leave one of its kind.
- A cup that's called off is gone. If a sponsored cup isn't held, its fee comes back.
- The finalists are the two entrants who weren't knocked out earlier, by losing or by refusing someone
  who has beaten them three times.
- The champion is the first finalist to win a game. If the cup was sponsored with a "Best-of-three
  final", which either cup can be for the same fee, it's the first to win two.
- A final ends sooner just when a finalist loses their last marble or refuses the next game, and then
  the other is the champion. Each game counts toward a grudge, so that can happen at 1–0 or 1–1. The
  champion never has fewer wins in the final than the runner-up.
- Each game of a final moves just its stake, worked out afresh from the pouches, from its loser to its
  winner.
- The champion gets one marble of the prize's kind from the shop.

Only tested:

- A sponsored cup is held if two children have marbles. The Open Cup draws the eight best shots among
  them, and the Beginners' Cup the eight worst.
- The odd one out in a round goes through without playing. With five entrants, the same child does so
  twice, and reaches the final unplayed.
- The length of the final makes no difference to the earlier rounds, the byes or the stir.
- Each game of a final counts as a win and a loss, and is listed on both cards. A longer final is acted
  out in turn, as "Open Cup: the final, game 1" and so on, with any refusal in that game's place.
- The gossip gives a longer final's score, with the champion's games first, and adds who refused to
  play on. A final of either length that's refused before any game has no score, and the gossip adds,
  for instance, "Bea refused to play the final."
- The form starts with its box unticked, and the poster says if it was ticked. Until you choose a
  prize, it's the best marble in stock that isn't an edition, or else Clay.
- The form keeps its cup, a prize that you chose and its tick, across tabs and weeks. It starts afresh
  once a cup has been sponsored, even in another window, in a new shop, and after a reload.

### Editions and Classics

| Edition | Costs | Needs at least | Good weeks |
|-|-|-|-|
| Moonstone | $6 | Parlor | 2 |
| Firefly | $12 | Parlor | 3 |
| Sea Glass | $18 | Parlor | 4 |
| Harlequin | $24 | Emporium | 5 |
| Comet | $30 | Emporium | 6 |
| Phoenix | $36 | Emporium | 7 |

Proved:

- A commission goes through exactly when the edition is next, there has been none that school year, and
  the shop has the premises and the money. So an unused year isn't saved up.
- It's paid from the till, and at once brings a jar of 24, at 60¢ with no offer. An edition can't be
  ordered, kept stocked or put in bags, and asking for that does nothing.
- There are none before that, and never any more. Each number from 1 to 24 is always in exactly one
  place: the shop, one pouch, or gone with a leaver.
- A marble keeps its number, and one that's gone stays gone, with the same leaver's name.
- Looking up an owner's marble of an edition finds their lowest number.
- A week is a good one exactly when it ends, after any summer, with at least 14 owners and the edition
  still a Treasure, worth 35¢ or more in the yard. No decision adds a good week or takes one away.
- An edition is a Classic exactly when it has had the table's good weeks, in a row or not, and nothing
  undoes that. Any other is Lost exactly when fewer than 14 remain in the shop and the pouches,
  counting a prize that's set aside.

Only tested:

- In all other ways an edition is a kind like any other, even once it's a Classic or Lost.
- Whoever parts with one, the shop included, gives up their lowest number first. The right leaver is
  named for one that's gone.
- Until it's commissioned, an edition appears only under **Editions** and in Aunt Win's advice. After
  that it's in "Who owns what", under its own numbers, and in the gossip about treasures, but not on the
  chart of worth or in the shop's window.
- The tab lists the next edition, then those commissioned from the newest down, then those to come. It
  says why there can't be a commission, naming the premises first, then the year, then the money.
- A Classic has a rosette on the shop's front, and the gossip says when an edition is Lost.

### The end of a shop

Proved:

- A shop closes exactly after three weeks in a row in debt, or three with fewer than eight children
  playing. No decision puts that off, and no week is played afterward.
- "Start over" needs a yes first, and "Try again" leaves a shop that's open alone.

### The page

Only tested:

- While a week is acted out, only the yard follows it. The rest of the page shows the week's start.
- Anyone who wanted a game at recess and got none is shown as "Left out", whether they were refused or
  the odd one out. No bubble covers the crown or another bubble.
- Two children who won't play each other stand back to back between weeks.
- For half a second after the button turns from "Skip ahead" back to "Ring the bell", pressing it does
  nothing, by pointer or by key. It keeps the focus. A week that's rung at the Instant pace has no such
  pause.
- A child's card lists last week's games in order, each with its day or cup, the opponent and the
  marbles won or lost. It leaves out swaps, byes, walkovers and a cup's prize. An opponent who has left
  keeps their name, a newcomer has no games, and a new shop has no list until a week is played.
- When all that the children would sell back costs more than the till holds beyond the rent, Aunt Win
  suggests lower offers in place of "All's well". Her other advice comes first.
- She adds a mention of any edition that you could commission, unless the shop is about to close, and
  never urges restocking one. If one that still needs good weeks is in stock below its worth in the
  yard, she warns of that ahead of all else that isn't urgent.
- Dialogs that fall due together come in turn: each Classic, the tally once all six editions are
  Classic or Lost, and summer. The tally comes once. A shop that closes shows only its closing.
- Every dialog opens at its top, at any size, and the help starts with the focus on its title. One that
  needs an answer keeps its buttons in sight while its text scrolls.

### Saving

Only tested:

- A reload or a second tab brings back the latest game, and the page never puts an earlier save back.
- Old saves open. One from before editions has none commissioned, a cup from before longer finals has a
  final of one game, and one from before the lists of games has no list until a week is played.
- If a save can't be read, the page says so and offers a new shop. The old text is kept under
  "marble-shop.unread".

A save is checked each time that it's read, for a marble listed twice, a purse below nothing, a count of
defeats above three, a missing prize, a short row in the ledger, an edition in the bags and the
editions' numbers. Nothing checks that honest play led to it, so a player who edits it can cheat, or
overflow a sum.

## Limits

- Stet's pages are experimental, and the game has been tried only in Chromium.
- The keyboard's focus can be hidden behind the top bar, or behind the bell on a phone.
- The top bar fits at 360 pixels wide, but not at 320.
- "Keep stocked" doesn't top up a jar that has too few for a bag, if none of it sells.
- When a skipped week ends with a dialog, a second Enter dismisses it unread.

## The code

In site/src, rules/ is the simulation, and has no vars or views. The claims about a whole week are in
rules/accounts.stet. yard/ draws the yard, counter/ has the shopkeeper's controls, and records/ has the
receipt, the gossip, the roll and the charts. saved.stet is what the browser keeps, and state.stet
holds it. proofs/found keeps the proofs that took a long search, and `stet prove` writes it.

A test goes beside the file that it's about. Those that span the page are named for their subject, as
old_saves.tests is. The shared scenes are in rules/helpers.tests, rules/cup_helpers.tests and
rules/shopkeepers.tests, and the shared steps on the page are in page_helpers.tests.

The page uses Stet's look, icons, tabs, dialogs, tooltips and data table. It leaves out toasts, since the
week's news has to stay while you plan, and shortcuts, since the bell keeps the focus and Enter rings it
again. It leaves out zoomable too, since the yard is meant to be seen whole, and the roll opens any
child's card on a small screen. An edition's 24 numbers are a plain list, with nothing to sort or search.
