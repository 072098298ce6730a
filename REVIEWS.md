# Reviews

## 2027-01-09, at b0af143

**No bug found.**

### What I tried

- Sixteen games of up to fifteen years, with editions, bags, buybacks and 1,100 cups of both kinds and both
  lengths. Each week's receipt matched the till, and each child's listed games matched their wins and losses.
  Every sixth week's save was read back unchanged.
- Real saves from four earlier releases, each with a cup sponsored and the summer's dialog unread. All opened
  and played on. A save that was cut short, or had a wrong number, grade, week or kind for the bags, was
  reported. The one cut short was kept after "Start over".
- Two tabs, a reload during a final, calling off a cup that another tab had played, and a full storage, which
  the page reports.
- In Chromium: double clicks, Escape and Enter through two dialogs in a row, odd text in a price, random steps,
  dark mode, and an eleventh-year emporium at 1366, 880 and 390 pixels wide. With 20,000 more marbles, a click
  took under a second.

### For the owner to decide

1. **A third of best-of-three finals end in a refusal.** TICKET.md has the finalists play until one has won two,
   and README.md puts the brief's rule about grudges first. Where Ada has beaten Bea three times, the gossip is
   "Ada won the Open Cup 0–0, and your Galaxy. Bea refused to play on." After two earlier defeats it can be 1–0
   or 1–1. With a cup about every other week, 283 of 827 such finals ended in a refusal, and 199 of those before
   any game. The fee and the prize are spent all the same, and the form doesn't warn of it.
2. **The gossip doesn't say when a one-game final was refused,** as 69 of 273 were. It says "Ada won the Open
   Cup, and your Galaxy.", though neither card lists a final.
3. **"Keep stocked" can leave the bags unfilled for good.** Keep Clay stocked with 5 in the jar, at a price that
   nobody pays, and ask for one bag a week. Nothing leaves the jar, so it's never topped up, and no bag was given
   in three weeks. That's the rule under the jars, and Playground does say "You need 6 Clay to fill 1 bag."
4. **The tournament's form forgets its choices when you leave its tab.** Choose the Beginners' Cup for a
   Peppermint, tick "Best-of-three final", and go to Jars because "That jar is empty." When you come back, it's
   the Open Cup with the box unticked.
5. **At 320 pixels wide,** the top bar runs off the right edge, and the page scrolls sideways. It fits at 390.

## 2027-01-09, at ac81f27

**No bug found.** This review looked where the one above didn't, and its five questions are still open.

### What I tried

- The built page in Chromium, with real mouse and key events: the help, a card or "Start over?" left open as
  summer falls due, a typed price followed by a click elsewhere, and sorting and searching the roll.
- Every tab of a ninth-year emporium at nineteen sizes from 360 to 2560 pixels wide, with a phone on its side among
  them. None scrolls the page sideways. I also tried reduced motion and forced colors.
- Going Back to a page after another tab had played on, which catches up, and a browser that blocks storage, which
  the page reports.
- Four games of up to ten years, checking what the page foretells and reports against what happened: who gets a
  bag, the gossip about who won the most, went bust or was turned away, and that "Left with" names one of that
  summer's leavers. In four more, "sellers from" was the lowest offer that found a seller.

### For the owner to decide

1. **Buybacks can spend the rent, and Aunt Win's cure for debt doesn't mention them.** In a fourth-year Parlor with
   $53.65, offer 1¢ under the price for each kind. She says "All's well", and the till ends the next four weeks at
   $7.55, −$2.00, −84¢ and −$1.75, so the shop closes. While it's in debt she says "Sell what's in the jars, cheaply
   if you must", though it sells over $11 a week against $2 of rent, and buybacks take nearly all of that. Setting
   the offers to 0¢ in the last week saves it, with $8.29. The Buybacks tab and the receipt do show the cost.
2. **A second or late click on "Skip ahead" plays another week,** since the button has become "Ring the bell". Ring
   for week 6 and double-click "Skip ahead": week 7 is played and saved too, with no chance to order or sponsor
   anything, and week 6's receipt and gossip are gone. A single click just after the last scene ends does the same.
3. **The keyboard's focus can be out of sight.** In an emporium's Jars at 1366 by 768, Shift+Tab up from "Start
   over" reaches six controls that are wholly behind the top bar, including "Order 20 Bluebottle for $1.00". At 390
   by 844, Tab reaches five that are behind the bell.
4. **On a small phone, "How to play" opens at its end.** At 375 by 667, its title and the game's goal are scrolled
   out of sight.
