// The craze, the till and the going rates, week by week.
import ../money { money }
import ../rules/calendar
import ../rules/game { Entry }
import ../rules/marbles { child_count }
import ../state
import ../yard/marble_art { chart_color }
import ./pouches { Legend }

const plot_width = 300
const plot_height = 120

// The values at the bottom and the top of a chart.
data Scale { low: Int, high: Int }

pub view Ledger() {
  live entries = state.game.ledger
  live tills = @entries.map(entry => entry.till)
  live till_scale = scale_in_dollars(@tills)

  children = Scale { low: 0, high: child_count }
  rates = Scale { low: 0, high: 60 }

  if @entries.size < 2 {
    <p class="hint">"The ledger will have something to show after your first week."</p>
  } else {
    <div class="charts">
      <Chart title="Children playing, and jumping rope (dotted)" top="{child_count}" bottom="0">
        <polyline class="players" points={points(@entries.map(entry => entry.players), children)}/>
        <polyline
          class="skippers"
          points={points(@entries.map(entry => entry.skippers), children)}
        />
      </Chart>
      <Chart title="In the till" top={money(@till_scale.high)} bottom={money(@till_scale.low)}>
        <polyline class="till" points={points(@tills, @till_scale)}/>
      </Chart>
    </div>
    <div class="worth">
      <Chart title="What each kind is worth in the yard" top={money(rates.high)} bottom="0¢">
        for kind in state.game.shop.premises.kinds() key kind {
          <polyline
            class="rate"
            stroke={chart_color(kind)}
            points={points(@entries.map(entry => entry.rates[Int(kind)]), rates)}
          />
        }
      </Chart>
      <Legend kinds={state.game.shop.premises.kinds()}/>
    </div>
  }
}

fn scale_in_dollars(cents: [Int]) -> Scale {
  low = min(cents.min() else 0, 0).floor_div(100) * 100
  Scale { low, high: max(cents.max() else 0, 100).ceil_div(100) * 100 }
}

fn x_at(at: Int, count: Int) -> Int { at * plot_width / max(count - 1, 1) }

fn points(values: [Int], scale: Scale) -> Text {
  heights = values.map(value => (scale.high - value) * plot_height / (scale.high - scale.low))
  List.filled_by(values.size, at => "{x_at(at, values.size)},{heights[at]}").join(" ")
}

// The lines stretch to whatever size the chart is given, and the labels keep theirs.
view Chart(title: Str, top: Str, bottom: Str, children: view()) {
  <figure>
    <figcaption>{title}</figcaption>
    <svg class="chart" role="img" aria-label={title}>
      for percent in [0, 50, 100] {
        <line class="grid" x2="100%" y1="{percent}%" y2="{percent}%"/>
      }
      <text class="axis" x="-5" dy="4">{top}</text>
      <text class="axis" x="-5" y="100%" dy="4">{bottom}</text>
      <YearMarks entries={state.game.ledger}/>
      <svg viewBox="0 0 {plot_width} {plot_height}" preserveAspectRatio="none">children()</svg>
    </svg>
  </figure>
}

view YearMarks(entries: [Entry]) {
  for at, entry in entries key entry.week {
    if calendar.week_in_year(entry.week) != 1 { continue }
    percent = F64(x_at(at, entries.size) * 100) / F64(plot_width)
    <line class="grid" x1="{percent}%" x2="{percent}%" y2="100%"/>
    <text class="year" x="{percent}%" y="100%" dy="16">"Y{calendar.year_of(entry.week)}"</text>
  }
}

expect scale_in_dollars([-130, 501]) == Scale { low: -200, high: 600 }
expect points([-200, 0, 600], Scale { low: -200, high: 600 }) == "0,120 150,90 300,0"
