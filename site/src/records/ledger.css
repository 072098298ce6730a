.charts { display: grid; grid-template-columns: repeat(auto-fit, minmax(17rem, 1fr)); align-items: center; gap: 0.8rem 1.5rem; padding-top: 0.6rem }
figure { margin: 0 }
figcaption { margin: 0; color: var(--ink); font-size: 0.88rem; font-weight: 600 }
svg { display: block; width: 100% }
text { fill: var(--faint); font-size: 11px }
.axis { text-anchor: end }
.year { text-anchor: middle }
.grid { stroke: var(--line) }

polyline { fill: none; stroke-width: 2.2; stroke-linejoin: round; stroke-linecap: round }
.players { stroke: #1f8f68 }
.skippers { stroke: #e05a92; stroke-dasharray: 1 4 }
.till { stroke: #b88408 }
.rate { stroke-width: 1.7 }
