// The sun or the rain, over everything else in the yard.
import ../rules/calendar { Outlook }
import ./scene { height, width }

pub view Weather(outlook: Outlook) {
  if outlook == :sunshine {
    <circle class="sun" cx="588" cy="34" r="22"/>
  } else if outlook == :rain {
    <g class="rain">
      <rect width={width} height={height}/>
      for at in 0..36 {
        <path d="M{at * 31} {-(at * at * 53 % 130)}l-110 {height + 130}"/>
      }
    </g>
  }
}
