// The school, the street and the shop. The seasons' colors are in scenery.css.
import ../rules/calendar { Term }
import ../rules/editions { Edition }
import ../rules/shop { Premises }
import ./marble_art { Marble, Rosette }
import ./scene { height, width }

pub view Scenery(term: Term, premises: Premises, classics: [Edition]) {
  <g class="scenery {term.name}">
    <rect class="sky" width={width} height="200"/>
    <path class="cloud" d="M470 52a16 16 0 0 1 24-18a22 22 0 0 1 42 2a13 13 0 0 1 8 16Z"/>
    <path class="town" d="M400 190v-72l30-22 30 22v-14h48v22l32-26 32 26v-34h56v26h372v72Z"/>
    <Schoolhouse/>
    <Tree x={478}/>
    <Tree x={566}/>
    <Shopfront premises={premises} classics={classics}/>
    <rect class="pavement" y="188" width={width} height="24"/>
    <rect class="asphalt" y="212" width={width} height={height - 212}/>
    <path class="railings" d="M0 190H770M0 206H770"/>
    <path class="railings bars" d="M2 198H770"/>
    for at in 0..46 {
      x = at * 397 % width
      y = 224 + at * at * 131 % 428
      <ellipse class="litter" rx="4" ry="1.8" transform="translate({x} {y}) rotate({at * 47})"/>
    }
  </g>
}

view Schoolhouse() {
  <g>
    <rect class="brick" x="30" y="78" width="380" height="112"/>
    <path class="roof" d="M16 82l34-36h340l34 36Z"/>
    <path class="brick tower" d="M186 190V40h68v150Z"/>
    <path class="roof" d="M176 44l44-38 44 38Z"/>
    <circle class="trim" cx="220" cy="74" r="17"/>
    <path class="hands" d="M220 62v12l8 5"/>
    <path class="door" d="M200 190v-46a20 20 0 0 1 40 0v46ZM220 124v66"/>
    for x in [48, 94, 140, 270, 316, 362] {
      for y in [94, 142] {
        <path class="pane" d="M{x} {y}h30v34h-30Zm15 0v34m-15-17h30"/>
      }
    }
  </g>
}

view Tree(x: Int) {
  <g transform="translate({x} 190)">
    <path class="trunk" d="M0 0v-70m0 30l-20-26m20 14l18-26"/>
    <path
      class="leaves"
      d="M-26-44a22 22 0 0 1-10-40a26 26 0 0 1 44-22a24 24 0 0 1 30 28a20 20 0 0 1-12 36q-26 8-52-2Z"
    />
  </g>
}

// The shop grows wider and taller with each move, and has a jar in its window for each kind.
view Shopfront(premises: Premises, classics: [Edition]) {
  size = Int(premises)
  span = 190 + premises.jar_count * 18
  top = 76 - size * 14

  <g transform="translate({width - 14 - span} 0)">
    <rect class="shop-wall" y={top} width={span} height={190 - top}/>
    <rect class="roof" x="-6" y={top - 8} width={span + 12} height="10" rx="2"/>
    if size >= 2 {
      for x in 24..span - 30 by 52 {
        <rect class="pane" x={x} y={top + 8} width="26" height={size * 14 - 12}/>
      }
    }

    // The rosettes hang between the upstairs windows.
    for at, edition in classics key edition {
      <g transform="translate({63 + at * 52} {top + 18})"><Rosette kind={edition.kind}/></g>
    }
    <rect class="sign" x="10" y="82" width={span - 20} height="27" rx="4"/>
    <text class="sign-text" x={span / 2} y="102">{premises.label}</text>
    <rect class="shop-window" x="12" y="126" width={span - 76} height="52"/>
    <path class="door" d="M{span - 52} 190v-62h38v62Z"/>
    for at, kind in premises.kinds() key at {
      x = 12 + (span - 76) * (at * 2 + 1) / (premises.jar_count * 2)
      <rect class="shop-jar" x={x - 12} y="146" width="24" height="31" rx="5"/>
      <Marble kind={kind} x={x} y={165} radius={9.0}/>
    }
    for at in 0..14 {
      <path
        class="awning"
        class.pale={at % 2 == 1}
        d="M0 0h10v18a5 7 0 0 1-10 0Z"
        transform="translate(-4 113) scale({F64(span + 8) / 140.0} 1) translate({at * 10} 0)"
      />
    }
  </g>
}
