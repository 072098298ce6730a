// Each kind of marble is drawn once here, with a radius of 10, and used wherever one shows.
import ../rules/kinds { Kind }

table Paint  | glass: Literal | streak_color: Literal | streaks: Literal {
  clay       | "#b9774e"      | "#8f5433"             | "M-6-2a1.3 1.3 0 1 0 .1 0M2 3a1.6 1.6 0 1 0 .1 0M4-5a1 1 0 1 0 .1 0M-3 5a1 1 0 1 0 .1 0"
  cats_eye   | "#bfe8d2"      | "#1f9254"             | "M-7 6C-7-3 2 0 7-6C7 3-2 1-7 6Z"
  peppermint | "#fff8f2"      | "#dc2f45"             | "M0 0Q-5-5 0-10L6-8Q0-6 0 0Q5-5 10 0L8 6Q6 0 0 0Q5 5 0 10L-6 8Q0 6 0 0Q-5 5-10 0L-8-6Q-6 0 0 0Z"
  bluebottle | "#2b7de0"      | "#9fd6ff"             | "M-7 4Q0 11 7 4Q0 7-7 4ZM3-3a1.3 1.3 0 1 0 .1 0M-1 1a.9 .9 0 1 0 .1 0"
  bumblebee  | "#ffc91f"      | "#2a2118"             | "M-8-6Q0-3 8-6L9.6-2.6Q0 1-9.6-2.6ZM-9.8 1.8Q0 5 9.8 1.8L8.3 5.5Q0 9-8.3 5.5Z"
  steelie    | "#c8d0d8"      | "#56626f"             | "M-10 0Q0 4 10 0L9 4Q0 7-9 4Z"
  oxblood    | "#f3e6cf"      | "#7d1420"             | "M-9.5-3C-3-9-1 3 8-6L10-1C2 8-4-3-9 4ZM-5 8.6Q2 3 7 7Q1 11-5 8.6Z"
  onionskin  | "#ff9b42"      | "#a5308f"             | "M0-10Q-13 0 0 10Q-8 0 0-10Q-3 0 0 10Q3 0 0-10Q13 0 0 10Q8 0 0-10Z"
  galaxy     | "#34207a"      | "#ffe9a8"             | "M3-2l1 3 3 1-3 1-1 3-1-3-3-1 3-1ZM-5 2a1 1 0 1 0 .1 0M4-7a.8 .8 0 1 0 .1 0M-2 7a.7 .7 0 1 0 .1 0"
  dragon     | "#f0531c"      | "#1d1206"             | "M0-9Q6 0 0 9Q-6 0 0-9Z"
}

fn paint_of(kind: Kind) -> Paint { Paint.all[Int(kind)] }

expect Kind.all.all(kind => paint_of(kind).name == kind.name)

// The color that stands for a kind in a chart.
pub table chart_color(kind: Kind) -> Literal {
  :clay       => "#b9774e"
  :cats_eye   => "#35a56b"
  :peppermint => "#f27a94"
  :bluebottle => "#2b7de0"
  :bumblebee  => "#e8b90f"
  :steelie    => "#8592a0"
  :oxblood    => "#7d1420"
  :onionskin  => "#c04aad"
  :galaxy     => "#34207a"
  :dragon     => "#f0531c"
}

// The page draws this once, and it shows nothing by itself.
pub view Definitions() {
  <svg class="definitions" aria-hidden="true">
    <defs>
      <radialGradient id="shine" cx="0.35" cy="0.3" r="0.8">
        <stop offset="0" stop-color="white" stop-opacity="0.55"/>
        <stop offset="0.4" stop-color="white" stop-opacity="0"/>
        <stop offset="1" stop-color="black" stop-opacity="0.4"/>
      </radialGradient>
      for kind in Kind.all {
        paint = paint_of(kind)
        <g id="marble-{kind.name}">
          <circle r="10" fill={paint.glass}/>
          <path d={paint.streaks} fill={paint.streak_color}/>
          <circle r="10" fill="url(#shine)"/>
          <circle cx="-3.5" cy="-4.5" r="1.6" fill="white" opacity="0.9"/>
        </g>
      }
    </defs>
  </svg>
}

// A marble inside a larger drawing.
pub view Marble(kind: Kind, x: Int = 0, y: Int = 0, radius: F64 = 10.0) {
  <use href="#marble-{kind.name}" transform="translate({x} {y}) scale({radius / 10.0})"/>
}

// A marble among text.
pub view MarbleIcon(kind: Kind) {
  <svg class="marble-icon" viewBox="-11 -11 22 22" aria-hidden="true"><Marble kind={kind}/></svg>
}
