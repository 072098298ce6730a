# The Shop by the Schoolyard

A game in a web page, drawn in HTML and SVG. Your corner shop is the only source of marbles for sixty
children, who play each other for keeps. Left alone, the best shots win everything, the rest take up
jump rope, and the craze dies. Keep it alive, and the counter can grow into an emporium.

It's written in Stet, whose pages are experimental. It has been tried only in Chromium.

    stet run --watch    # serves it at http://127.0.0.1:8080, and needs Node 22.15 or later
    stet test           # runs the tests, some of which need Chromium
    stet prove          # proves the claims

## How to play

Order boxes and set prices under **Jars**, then **ring the bell** to watch a week in the yard. Give
beginner bags and sponsor tournaments under **Playground**, thin out the hoards under **Buybacks**, and
move to bigger premises under **Grow**. From the Parlor on, commission marbles of your own under **Editions**,
and try to make them Classics. Click a child, or choose them under **Children**, to see their pouch,
their games and their grudges. Aunt Win says what matters most each week, and the records under the yard have
the gossip, the receipt and the charts.

A school year has twelve weeks. The shop closes after three weeks in a row in debt, or three in a row with
fewer than eight children playing. The game is saved in the browser after every move. If a save can't be
read, the page says so and offers a new shop, and the old text is kept under "marble-shop.unread".

## The owner's rules

- **Savings.** An allowance tops a purse up to four allowances at most, and the rest of it goes on sweets. A
  purse that's at that cap or above it, as buybacks can leave it, stays as it is. A purse goes down only when
  its child buys something, and never below nothing.
- **The grandparents' visit.** Each child gets their allowance as usual, and then one more in full, whatever
  the cap.
- **Byes.** The odd one out in a round goes through without playing. With five entrants, the same child does
  so twice, and reaches the final unplayed.
- **Last week's games.** A child's card lists them in order, each with its day or cup, the opponent and the
  marbles won or lost. An opponent who has left keeps their name, and a newcomer has no games. There's no list
  in a new shop, or in a save from before there were lists, until a week is played.
- **The receipt.** "For the week" is exactly the change in the till since the week before ended, or the shop
  opened. A tournament that you called off gets no line, and one that wasn't held shows its fee and its
  refund. In a save from before the receipt had boxes and moves, the next one leaves out those already paid for.
- **Buybacks keep the rent back.** The shop buys a marble back only if the till still holds this week's rent
  afterward. One that it can't afford is passed over, and a cheaper one may still be bought. When all that
  the children would sell back costs more than the till holds beyond the rent, Aunt Win suggests lower offers in
  place of "All's well". Her other advice comes first.
- **The bell's pause.** For half a second after the button turns from "Skip ahead" back to "Ring the bell",
  pressing it does nothing, by pointer or by key. It keeps the focus. A week that's rung at the Instant pace has
  no such pause.
- **Every dialog opens at its top,** at any size. The help starts with the focus on its title. One that needs an
  answer keeps its buttons in sight while its text scrolls.
- **Decisions.** One that the shop can afford does just what was asked, so any standing order can be taken back.
- **Beginner bags** hold the kind that was chosen. Among the children with no marbles, they go to the lowest
  grade first, and within a grade to the fewest losses.
- **A child who gets no game** at recess is shown as left out. No bubble covers the crown or another bubble.
- **Two who won't play each other** stand back to back between weeks.
- **The prize,** until you choose one, is the best marble in stock that isn't an edition, or else Clay.
- **The tournament's form** keeps its cup, a prize that you chose and its tick, across tabs and weeks. It starts
  afresh once a cup has been sponsored, even in another window, in a new shop, and after a reload.

### A best-of-three final

Either cup can be sponsored with the "Best-of-three final" box ticked, for the same fee and the same stir, and
its poster then says so. The box starts unticked, and then the final is one game, as it is for a cup that was
sponsored in an old save. The earlier rounds and the byes are the same either way.

- **The champion** is the first finalist to win two games. One who loses their last marble has lost there and then.
- **Each game is for keeps,** for a stake that's worked out afresh from the pouches. It counts as a win and a
  loss, is listed on both cards, and is acted out in turn, as "Open Cup: the final, game 1" and so on.
- **The gossip** gives the score, with the champion's games first.
- **A grudge ends it early.** Nobody plays someone who has beaten them three times, and each game of a final
  counts toward that. A finalist who refuses the next game drops out, as in any round, so the other can be
  champion at 1–0 or 1–1. The yard shows the refusal in that game's place, and the gossip adds who refused.
- **A final that's refused before any game** has no score, whether it was to be one game or three. The gossip
  adds, for instance, "Bea refused to play the final."

### Editions

**Editions** offers these in order, one a school year at most. An unused year isn't saved up.

| Edition | Costs | Needs at least | Good weeks |
|-|-|-|-|
| Moonstone | $6 | Parlor | 2 |
| Firefly | $12 | Parlor | 3 |
| Sea Glass | $18 | Parlor | 4 |
| Harlequin | $24 | Emporium | 5 |
| Comet | $30 | Emporium | 6 |
| Phoenix | $36 | Emporium | 7 |

- **A commission** is paid from the till, goes on the receipt as "Edition", and at once brings a jar of 24,
  numbered 1 to 24, at 60¢ with no offer. The tab says why when there can't be one. Until then, an edition
  appears only there and in Aunt Win's advice.
- **In play** it's a kind like any other, except that it can't be ordered, kept stocked or put in bags, and
  isn't on the chart of worth. Whoever parts with one, the shop included, gives up their lowest number first.
- **Only 24 are ever made.** Each keeps its number, and is always in exactly one place: the shop, one child's
  pouch, or gone with a leaver.
- **A good week** ends, after any summer, with at least 14 children owning one, and the edition still a Treasure
  in the yard. Good weeks needn't be in a row.
- **A Classic** is an edition that has had its good weeks. It stays one, and has a rosette on the shop's front.
  One that isn't a Classic is **Lost** once fewer than 14 remain in the shop and the pouches, and the gossip
  says so. Both stay in play.
- **Dialogs** that fall due together come in turn: each Classic, the tally once all six are Classic or Lost, and
  summer. The tally comes once. A shop that closes shows only its closing.
- **Aunt Win** mentions an edition that you could commission, warns when one that still needs good weeks is in
  stock below its worth in the yard, and never urges restocking one.
- **Old saves** open with none commissioned, and a game without editions plays out as it did before them.

## The rules that it keeps

Under each rule, the list is what's proved, and any line after it says which part is only tested. The gaps that
the rules share are at the end. "On record" means in the record that a week keeps of its sales, buybacks, bags,
games, swaps and prize. The claims about a whole week are in site/src/rules/accounts.stet.

**Every marble has exactly one owner.**

- Each is listed once in one register, with one owner, and the pouches and jars are counted rightly from there.

**The shop is the only source of new marbles.**

- Once a game has begun, any new marble goes to the shop, which pays its cost.
- No marble leaves the game except in summer, and a summer takes just the sixth grade's.

**The counter moves just the marbles that it names.**

- A sale, a buyback or a bag moves the kind and number on record between the shop and that child, and no others.
- Bags are of the chosen kind, and go only to children who have no marbles, one each.
- Such a child goes without only when the bags or their jar have run out. The lowest grade comes first, and
  within a grade, the fewest losses.
- A cup is sponsored only for a prize that the shop has, and sales and bags always leave one of that kind for it.

Who comes in, and what they choose, are only tested.

**Games only transfer marbles.**

- No game or swap makes or loses a marble, changes its kind, takes one from the shop or touches a purse.
- Two children who meet for a game do play, if both have marbles and neither refuses.
- The stake goes from the loser to the winner. It's a third of the smaller pouch, rounded up, and at most ten.
- A swap moves one marble of each agreed kind, and no other.
- In a recess or a round, a marble leaves only a child who lost or swapped, and goes only to one who won or
  swapped.
- Over a week, the size of each pouch changes by just what's on record, unless its child leaves.

Who meets whom, who wins, which kinds are staked, and that a swap is found when there is one, are only tested.
So is how many of each kind a pouch has after a whole recess or week.

**A cup that's held has one champion, who gets one prize.**

- The finalists are the two entrants who weren't knocked out earlier, by losing or by refusing someone who has
  beaten them three times.
- The champion is the first finalist to win a game, or two in a best of three. A final ends sooner just when a
  finalist loses their last marble, or refuses after three defeats, and then the other is the champion.
- The champion never has fewer wins in the final than the runner-up, but after a refusal may have no more.
- Each game of a final moves just its stake, worked out afresh from the pouches, from its loser to its winner.
- The champion gets one marble of the prize's kind from the shop.
- If a sponsored cup isn't held, its fee comes back.

That a sponsored cup is held at all, and who enters it, are only tested. So is that a longer final leaves the
earlier rounds and the stir as they were.

**Children value each kind by how rarely they have seen it.**

- What a kind is worth to a child depends only on how many they've seen. One that they've seen less of is never
  worth less, and one that they haven't seen is worth more than one that they have.
- A sale is at the jar's price, and never for more than the marble is worth to the buyer.
- A buyback is at the shop's offer, and never for less than the marble is worth to the seller.
- A swap happens only if both children value what they get above what they give.
- A child counts each marble that they buy, or get in a bag, as seen.

The exact figures, what else a child sees and how they forget it are only tested.

**Children never spend beyond their pocket money.**

- A purse is never below nothing, and no child spends more in a week than they brought to school.
- They bring their savings, as much of their allowance as fits under the cap, and one more allowance if the
  grandparents visit.
- They end the week with just that, less what they bought and plus what they sold back. A newcomer's purse is empty.

The size of an allowance, and which weeks have a visit, are only tested.

**The till and the receipt add up.**

- In a week, the till gains just the sales and any refunded fee, and loses just the buybacks, the rent and the
  restocking.
- A week in which the shop buys anything back never ends in debt.
- Between weeks, it changes only for a box, a cup's fee, an edition or new premises. No decision takes it into debt.
- The receipt's total is the change in the till since the week before ended, or the shop opened. The exception is
  the first receipt after a save from before it had boxes and moves, which leaves out those already paid for.

Which line each sum goes on, which jars are topped up, and that the shop does buy back what it can afford, are
only tested.

**Children refuse opponents who have beaten them too often.**

- A child refuses exactly those against whom they count three defeats.
- There's no game, at recess or in a cup, if either child refuses.
- Each game adds one to the loser's count against the winner, and no count passes three.
- Only a summer lowers a count. It forgives each rival one defeat, and clears all counts to do with a leaver.

**Children who lose everything take up jump rope.**

- A child counts as jumping rope exactly when they have no marbles.

Whether one who has marbles is playing or bored is only tested.

**A decision that the shop can afford does just what was asked.**

- A price, an offer, "Keep stocked", the number of bags and their kind each become what was chosen, and nothing
  else changes. Asking to keep an edition stocked, or put it in bags, does nothing.
- An order brings one box of that kind, if there's a jar for it.
- The shop moves only when you decide to, and then to the next premises.
- A cup is sponsored just as it was chosen, if its prize is in stock and no other is on. One that's called off is gone.
- No decision changes a child, or a marble that already exists, and no week changes a price or a standing order.

**Only 24 of an edition are ever made.**

- There are none before it's commissioned. After that, each number from 1 to 24 is always in exactly one place:
  the shop, one pouch, or gone with a leaver. There are no others.
- A marble keeps its number, and one that's gone stays gone, with the same leaver's name.
- A commission goes through exactly when the edition is next, there has been none that year, and the shop has
  the premises and the money. It brings 24 at 60¢, with no offer.
- Looking up an owner's marble of an edition finds their lowest number.

That each sale, stake, swap, buyback and prize moves that lowest number is only tested, and so is that the right
leaver is named.

**An edition is a Classic exactly when it has had its good weeks, and stays one.**

- A week is a good one exactly when it ends, after any summer, with at least 14 owners and a worth in the yard of
  35¢ or more. No decision adds a good week or takes one away.
- An edition is a Classic exactly when it has as many as the table asks, and nothing undoes that.
- Any other is Lost exactly when fewer than 14 remain.

Working out the yard's worth from the children's is only tested.

**A shop ends only when it closes, or you say so.**

- It closes exactly after three weeks in a row in debt, or three with fewer than eight playing. No decision puts
  that off, and no week is played afterward.
- "Start over" needs a yes first, and "Try again" leaves a shop that's open alone.

### Where the proofs stop

- **The page.** All that it shows is only tested, including the gossip, the lists of games, a final's score, the
  rosettes, Aunt Win's advice, and the order of the dialogs and where they open. So are the bell's pause, what the
  tournament's form remembers, and that each control makes the decision that it names. It's proved that the page
  can't move a marble, or change a purse or a grudge, except by a decision, a week, a new game or loading a save.
- **Saving.** That a reload or a second tab brings back the latest game, that old saves open, and that the page
  never puts an earlier save back, are only tested.
- **Edited saves.** A save is checked each time that it's read, for a marble listed twice, a purse below nothing,
  a count of defeats above three, a missing prize, a short row in the ledger, an edition in the bags and the
  editions' numbers. Nothing checks that honest play led to it, so a player who edits it can cheat, or overflow a sum.
- **Wins and losses.** A child's totals are only tested, including the losses that decide who gets a bag first.
- **Crashes.** The proofs are about weeks and decisions that finish. That none crashes is only tested, with
  generated decisions.
- **Balance.** Keenness and the game's balance are only tested. Whole games are played by a shopkeeper who only
  sells, and loses, and by one who looks after the playground, and wins.

## Where the brief was silent

- Worth depends on rarity alone. A Dragon's Eye costs the shop more than a Clay, but a child who has seen
  neither values them the same.
- Both children stake a third of the smaller pouch, up to ten marbles. With one marble a game, the best
  shots never pulled ahead.
- Each summer the sixth grade leaves with its marbles, which is the only way that any leave the game.
- A child sells at most twelve marbles a week, and first those whose offer is furthest above their worth. So
  the offer that brings in one kind can depend on the offers for the others.
- While a week is acted out, only the yard follows it. The rest of the page shows the week's start.
- Children who tie for a bag, with the same grade and losses, get one in the order of their seats.
- A swap, a bye and a walkover aren't games, so a card doesn't list them. Nor does it count a cup's prize.
- Anyone who wanted a game at recess and got none is "Left out", whether they were refused or the odd one out.
- When several things stand in the way of a commission, the tab names the premises first, then the year, then
  the money. It lists the next edition, then those commissioned from the newest down, then those to come.
- Aunt Win adds her mention of an edition to her other advice, unless the shop is about to close. Her warning
  about a cheap one comes ahead of all else that isn't urgent.
- A marble that's set aside as a prize isn't in stock, but it does count among those that remain.
- Editions are in "Who owns what", under their own numbers, and in the gossip about treasures. They get no jar in
  the shop's window.
- A newcomer never has the name of a child who left that summer.
- A child who has marbles but has lost interest reads comics, and is counted as bored.

## The code

In site/src, rules/ is the simulation, and has no vars or views. yard/ draws it, counter/ has the
shopkeeper's controls, and records/ has the gossip, the roll and the charts. state.stet holds the game.
save_before_editions.json is a real save from the release before editions, which a test opens.
proofs/found keeps the proofs that took a long search, and `stet prove` writes it.

The page uses Stet's look, icons, tabs, dialogs, tooltips and data table. It leaves out toasts, since the
week's news has to stay while you plan, and shortcuts, since the bell keeps the focus and Enter rings it
again. It leaves out zoomable too, since the yard is meant to be seen whole, and the roll opens any
child's card on a small screen. An edition's 24 numbers are a plain list, with nothing to sort or search.
