.charts { display: grid; grid-template-columns: repeat(auto-fit, minmax(17rem, 1fr)); column-gap: 1.5rem }
figure { margin: 0.6rem 0 0 }

/* Charts that are side by side share their rows, so they line up even if one caption wraps. */
.charts figure { display: grid; grid-row: span 2; grid-template-rows: subgrid }
figcaption { margin: 0; color: var(--ink); font-size: 0.88rem; font-weight: 600 }
svg { overflow: visible }
.chart { display: block; box-sizing: border-box; width: 100%; height: 9.5rem; padding: 8px 10px 20px 56px }
.worth .chart { height: 22rem; padding-left: 30px }
text { fill: var(--faint); font-size: 11px }
.axis { text-anchor: end }
.year { text-anchor: middle }
.charts .year { font-size: 9px }
.grid { stroke: var(--line) }

polyline { fill: none; stroke-width: 2.2; stroke-linejoin: round; stroke-linecap: round; vector-effect: non-scaling-stroke }
.players { stroke: #1f8f68 }
.skippers { stroke: #e05a92; stroke-dasharray: 1 4 }
.till { stroke: #b88408 }
