// The moments that stop the game for a dialog: summer, the emporium, the Classics and the end.
import widgets/dialog
import ./money { money }
import ./rules/calendar
import ./rules/craze { Leaver }
import ./rules/editions { Edition, owners_needed }
import ./rules/game { Ending }
import ./rules/kinds { Kind }
import ./saved { Milestone }
import ./state
import ./yard/marble_art { MarbleIcon, RosetteIcon }

pub view MilestoneDialog(milestone: Milestone) {
  <dialog.AlertDialog aria-labelledby="milestone" on.close={dismiss()}>
    <div class="parade">
      match milestone {
        :classic(edition) => <RosetteIcon kind={edition.kind}/>
        :tally => for edition in state.game.editions_at(:classic) key edition {
          <RosetteIcon kind={edition.kind}/>
        }
        else => for kind in state.game.kinds() key kind { <MarbleIcon kind={kind}/> }
      }
    </div>
    match milestone {
      :summer(leavers) => <Summer leavers={leavers}/>
      :emporium => <Emporium/>
      :closed(ending) => <Closed ending={ending}/>
      :classic(edition) => <Classic edition={edition}/>
      :tally => <Tally/>
    }
  </dialog.AlertDialog>
}

fn dismiss() {
  if state.milestone is some(shown) { state.dismiss_milestone(shown) }
}

view Summer(leavers: [Leaver]) {
  year = calendar.year_of(state.game.week)
  carried_off = leavers.sum(leaver => leaver.marbles)

  <h2 id="milestone">"School's out for summer"</h2>
  <p>
    "The sixth grade has left, and taken {carried_off.with_noun("marble", "marbles")} with them."
    if leavers.first() is some(richest) and richest.marbles > 0 {
      " {richest.name} had the most, with {richest.marbles}."
    }
  </p>
  <p>
    "Ten first graders are coming with empty pockets. The others will have cooled a little on "
    "marbles, and forgiven each rival one defeat."
  </p>
  <footer><Dismiss label="Begin year {year}"/></footer>
}

view Emporium() {
  <h2 id="milestone">"The Marble Emporium!"</h2>
  <p>
    "It took you {time_open()} to turn a corner counter into the finest marble shop in town. "
    "There's one jar left to fill, and no child has ever seen a {Kind.dragon.label}."
  </p>
  <footer><Dismiss label="Keep the craze going"/></footer>
}

view Classic(edition: Edition) {
  <h2 id="milestone">"{edition.kind.label} is a Classic!"</h2>
  <p>
    "For {edition.weeks_needed} weeks it was in at least {owners_needed} pouches, and still a Treasure. "
    "Its rosette goes on the front of your shop for good."
  </p>
  <footer><Dismiss label="Hang the rosette"/></footer>
}

view Tally() {
  classics = state.game.editions_at(:classic).size.with_noun("Classic", "Classics")

  <h2 id="milestone">"You made {classics} out of {Edition.all.size}"</h2>
  <p>"That was the last of the editions, but there will be marbles at recess on Monday."</p>
  <footer><Dismiss label="Keep the craze going"/></footer>
}

view Closed(ending: Ending) {
  (title, reason) = match ending {
    :craze_over => ("The craze is over", "Too few children still play to keep a marble shop open.")
    :in_debt => ("The landlord has the keys", "The rent has been owing for three weeks running.")
  }

  <h2 id="milestone">{title}</h2>
  <p>{reason}</p>
  <p>
    "Your {state.game.shop.premises.label} closes after {time_open()}, "
    "with {money(state.game.shop.till)} in the till."
  </p>
  <footer>
    <button autofocus on.click={dismiss()}>"Look around"</button>
    <button class="primary" on.click={state.try_again()}>"Try again"</button>
  </footer>
}

view Dismiss(label: Str) {
  <button class="primary" autofocus on.click={dismiss()}>{label}</button>
}

fn time_open() -> Text {
  (years, weeks) =
    (state.game.week / calendar.weeks_a_year, state.game.week % calendar.weeks_a_year)
  (in_years, in_weeks) =
    (years.with_noun("school year", "school years"), weeks.with_noun("week", "weeks"))
  if years == 0 { in_weeks } else if weeks == 0 { in_years } else { "{in_years} and {in_weeks}" }
}
