// Each kind of marble is drawn once here, with a radius of 10, and used wherever one shows.
import ../rules/kinds { Kind }

table Paint  | glass: Literal | streak_color: Literal | streaks: Literal {
  clay       | "#b9774e"      | "#8f5433"             | "M-6-2a1.3 1.3 0 1 0 .1 0M2 3a1.6 1.6 0 1 0 .1 0M4-5a1 1 0 1 0 .1 0M-3 5a1 1 0 1 0 .1 0"
  cats_eye   | "#bfe8d2"      | "#1f9254"             | "M-7 6C-7-3 2 0 7-6C7 3-2 1-7 6Z"
  peppermint | "#fff8f2"      | "#dc2f45"             | "M0 0Q-5-5 0-10L6-8Q0-6 0 0Q5-5 10 0L8 6Q6 0 0 0Q5 5 0 10L-6 8Q0 6 0 0Q-5 5-10 0L-8-6Q-6 0 0 0Z"
  bluebottle | "#2b7de0"      | "#9fd6ff"             | "M-7 4Q0 11 7 4Q0 7-7 4ZM3-3a1.3 1.3 0 1 0 .1 0M-1 1a.9 .9 0 1 0 .1 0"
  bumblebee  | "#ffc91f"      | "#2a2118"             | "M-8-6Q0-3 8-6L9.6-2.6Q0 1-9.6-2.6ZM-9.8 1.8Q0 5 9.8 1.8L8.3 5.5Q0 9-8.3 5.5Z"
  steelie    | "#c8d0d8"      | "#56626f"             | "M-10 0Q0 4 10 0L9 4Q0 7-9 4Z"
  oxblood    | "#f3e6cf"      | "#7d1420"             | "M-9.5-3C-3-9-1 3 8-6L10-1C2 8-4-3-9 4ZM-5 8.6Q2 3 7 7Q1 11-5 8.6Z"
  onionskin  | "#ff9b42"      | "#a5308f"             | "M0-10Q-13 0 0 10Q-8 0 0-10Q-3 0 0 10Q3 0 0-10Q13 0 0 10Q8 0 0-10Z"
  galaxy     | "#34207a"      | "#ffe9a8"             | "M3-2l1 3 3 1-3 1-1 3-1-3-3-1 3-1ZM-5 2a1 1 0 1 0 .1 0M4-7a.8 .8 0 1 0 .1 0M-2 7a.7 .7 0 1 0 .1 0"
  dragon     | "#f0531c"      | "#1d1206"             | "M0-9Q6 0 0 9Q-6 0 0-9Z"
  moonstone  | "#b9a8f0"      | "#fffdf0"             | "M1-7.4A7.5 7.5 0 1 1-6.6 3.5A6.7 6.7 0 0 0 1-7.4Z"
  firefly    | "#14301c"      | "#d6ff3d"             | "M0-3.6a3.6 3.6 0 1 0 .1 0M-1-5l1-4 1 4ZM-1 5l1 4 1-4ZM5-1l4 1-4 1ZM-5-1l-4 1 4 1ZM3 4.3l3.4 2.1-2.1-3.4ZM-3 4.3l-3.4 2.1 2.1-3.4ZM3-4.3l3.4-2.1-2.1 3.4Z"
  sea_glass  | "#10b5b0"      | "#eafffb"             | "M-9-3q3-4 6-1t6 0t6 0v2q-3-3-6 0t-6 0t-6 1ZM-9 4q3-4 6-1t6 0t6 0l-.6 1.6q-2.4-2.6-5.4.4t-6 0t-5.3.4Z"
  harlequin  | "#ff4fb0"      | "#2b0a24"             | "M0-10l3.3 5L0 0-3.3-5ZM0 0l3.3 5L0 10-3.3 5ZM6.6-5l3.3 5-3.3 5-3.3-5ZM-6.6-5l3.3 5-3.3 5-3.3-5Z"
  comet      | "#11141c"      | "#8fe9ff"             | "M-5.6 1L4-8 1-2.6 7.5-6.5 3 0 8.5-2.5-.6 6A3.5 3.5 0 0 1-5.6 1Z"
  phoenix    | "#b00d22"      | "#ffd23f"             | "M0-7l2.6 1.4-1.4.8V-2Q5-2 8-6Q9 2 2 3L4 8 1 6 0 9.5-1 6-4 8-2 3Q-9 2-8-6Q-5-2-1.2-2V-5Z"
}

fn paint_of(kind: Kind) -> Paint { Paint.all[Int(kind)] }

expect Kind.all.all(kind => paint_of(kind).name == kind.name)

// The color that stands for a kind in a chart.
pub table chart_color(kind: Kind) -> Literal {
  :clay       => "#b9774e"
  :cats_eye   => "#35a56b"
  :peppermint => "#f27a94"
  :bluebottle => "#2b7de0"
  :bumblebee  => "#e8b90f"
  :steelie    => "#8592a0"
  :oxblood    => "#7d1420"
  :onionskin  => "#c04aad"
  :galaxy     => "#34207a"
  :dragon     => "#f0531c"
  :moonstone  => "#b9a8f0"
  :firefly    => "#a9d916"
  :sea_glass  => "#10b5b0"
  :harlequin  => "#e5188c"
  :comet      => "#11141c"
  :phoenix    => "#c8102a"
}

// The page draws this once, and it shows nothing by itself.
pub view Definitions() {
  <svg class="definitions" aria-hidden="true">
    <defs>
      <radialGradient id="shine" cx="0.35" cy="0.3" r="0.8">
        <stop offset="0" stop-color="white" stop-opacity="0.55"/>
        <stop offset="0.4" stop-color="white" stop-opacity="0"/>
        <stop offset="1" stop-color="black" stop-opacity="0.4"/>
      </radialGradient>
      for kind in Kind.all {
        paint = paint_of(kind)
        <g id="marble-{kind.name}">
          <circle r="10" fill={paint.glass}/>
          <path d={paint.streaks} fill={paint.streak_color}/>
          <circle r="10" fill="url(#shine)"/>
          <circle cx="-3.5" cy="-4.5" r="1.6" fill="white" opacity="0.9"/>
        </g>
      }
    </defs>
  </svg>
}

// A marble inside a larger drawing.
pub view Marble(kind: Kind, x: Int = 0, y: Int = 0, radius: F64 = 10.0) {
  <use href="#marble-{kind.name}" transform="translate({x} {y}) scale({radius / 10.0})"/>
}

// A marble among text.
pub view MarbleIcon(kind: Kind) {
  <svg class="marble-icon" viewBox="-11 -11 22 22" aria-hidden="true"><Marble kind={kind}/></svg>
}

// A Classic's rosette inside a larger drawing, with its marble at the origin.
pub view Rosette(kind: Kind) {
  <g class="rosette" data-kind={kind}>
    <path d="M-9 8l-5 22 7-4 5 6 2-20 2 20 5-6 7 4-5-22Z" fill="#cf3f36" stroke="#fff6e2"/>
    for at in 0..12 {
      <circle cy="-12" r="4" fill="#f2c65f" transform="rotate({at * 30})"/>
    }
    <circle r="11.5" fill="#fff6e2"/>
    <Marble kind={kind}/>
  </g>
}

pub view RosetteIcon(kind: Kind) {
  <svg width="44" viewBox="-17 -17 34 51" aria-hidden="true"><Rosette kind={kind}/></svg>
}
