// Last week's gossip, beside the shop's receipt.
import ../money { money }
import ../state
import ../yard/figure { Portrait }
import ../yard/marble_art { MarbleIcon }
import ./report { Report }

pub view Gossip() {
  if state.last_week is some(report) {
    <div class="last-week">
      <ul class="stories">
        for at, story in report.stories key at {
          <li>
            match story.picture {
              :marble(kind) => <MarbleIcon kind={kind}/>
              :child(look) => <Portrait look={look}/>
            }
            <span>{story.text}</span>
          </li>
        }
        if report.stories.is_empty() { <li>"Nobody had a word to say about marbles."</li> }
      </ul>
      <Receipt report={report}/>
    </div>
  } else {
    <p class="hint">"Ring the bell, and you'll hear what happened at recess."</p>
  }
}

view Receipt(report: Report) {
  <dl class="receipt">
    <Line label="{report.sold.total()} sold" cents={report.takings}/>
    if report.spent.boxes > 0 { <Line label="Boxes ordered" cents={-report.spent.boxes}/> }
    if report.spent.moving > 0 { <Line label="Moving" cents={-report.spent.moving}/> }
    if report.spent.edition > 0 { <Line label="Edition" cents={-report.spent.edition}/> }
    if report.fee > 0 { <Line label="Tournament fee" cents={-report.fee}/> }
    if report.refund > 0 { <Line label="Fee refunded" cents={report.refund}/> }
    if report.buybacks > 0 { <Line label="Buybacks" cents={-report.buybacks}/> }
    if report.restocking > 0 { <Line label="Restocking" cents={-report.restocking}/> }
    <Line label="Rent" cents={-report.rent}/>
    <Line label="For the week" cents={report.net()}/>
  </dl>
}

view Line(label: Str, cents: Int) {
  <div><dt>{label}</dt><dd>{money(cents)}</dd></div>
}
