// Last week's gossip, beside the shop's receipt.
import ../money { money }
import ../state
import ../yard/figure { Portrait }
import ../yard/marble_art { MarbleIcon }

pub view LastWeek() {
  if state.last_week is some(report) {
    <div class="last-week">
      <ul class="stories">
        for at, story in report.stories key at {
          <li>
            match story.picture {
              :marble(kind) => <MarbleIcon kind={kind}/>
              :child(look) => <Portrait look={look}/>
            }
            <span>{story.text}</span>
          </li>
        }
        if report.stories.is_empty() { <li>"Nobody had a word to say about marbles."</li> }
      </ul>
      <dl class="receipt">
        for at, line in report.receipt().lines() key at {
          <div><dt>{line.label}</dt><dd>{money(line.cents)}</dd></div>
        }
      </dl>
    </div>
  } else {
    <p class="hint">"Ring the bell, and you'll hear what happened at recess."</p>
  }
}
