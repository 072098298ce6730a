// The rules of the game, for whoever wants them all in one place.
import widgets/dialog
import ./rules/child { defeats_borne }
import ./rules/editions { edition_size, owners_needed }
import ./rules/game { fewest_players, weeks_of_grace }

pub view Help(on.close) {
  <dialog.Dialog aria-labelledby="help" on.close={on.close()}>
    // The focus would otherwise start at the button, and the browser would scroll down to it.
    <h2 id="help" tabindex="-1" autofocus>"How to play"</h2>
    <p>
      "Stock your jars, set your prices and ring the bell to play a week. "
      "Save up to move from the Corner Counter to the Marble Emporium."
    </p>
    <ul>
      <li>
        <strong>"Rarity is everything. "</strong>
        "Each child values a kind by how few they've seen lately, and pays no more than that. "
        "A kind that you stop selling will slowly grow rare again."
      </li>
      <li>
        <strong>"Games are for keeps. "</strong>
        "Both children stake a third of the smaller pouch, up to ten. The better shot usually "
        "wins, and is refused by anyone they've beaten {defeats_borne} times."
      </li>
      <li>
        <strong>"Losers take up jump rope. "</strong>
        "Beginner bags bring them back, tournaments make everyone keener, and buybacks break up "
        "the hoards."
      </li>
      <li>
        <strong>"Editions can become Classics. "</strong>
        "From the Parlor on, you can commission one a year: {edition_size} numbered marbles, and "
        "never any more. It has a good week if the week ends with at least {owners_needed} children owning "
        "one, and it's still a Treasure. Enough good weeks make it a Classic, but until then it's "
        "Lost if leavers take so many that fewer than {owners_needed} remain."
      </li>
      <li>
        <strong>"The shop can close. "</strong>
        "It takes {weeks_of_grace} weeks in a row in debt, or with fewer than {fewest_players} playing."
      </li>
    </ul>
    <p>"The number under a child is how many marbles they own. Click anyone to see their pouch."</p>
    <footer><button class="primary" on.click={on.close()}>"Back to the shop"</button></footer>
  </dialog.Dialog>
}
