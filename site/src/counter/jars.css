.jars { margin: 0; padding: 0; list-style: none }

li { display: grid; grid-template-columns: min(3.4rem, 12vw) minmax(0, 1fr); align-items: center; gap: 0.15rem 0.7rem; padding: 0.45rem 0 }
li + li { border-top: 1px solid var(--line) }

.jar { grid-row: span 3; width: 100% }
.glass { fill: #e3f0f0; stroke: #8fb0b0; stroke-width: 1.2 }
.lid { fill: #b8352d }
.tag { fill: #fffaf0; stroke: #b9a782; stroke-width: 0.8 }
.tag.is-empty { fill: #ffd2ca }
.stock { fill: var(--ink); font-size: 13px; font-weight: 700; text-anchor: middle }

.title, .controls, .small-print { display: flex; flex-wrap: wrap; align-items: center; gap: 0.2rem 0.5rem }
.rate, .caption, .limited, .admirers, .sold { font-size: 0.8rem; color: var(--faint) }
.sold::before { content: "·"; margin-right: 0.5rem }
.rate strong { color: var(--ink); font-size: 0.95rem }
.rate, .limited, button { margin-left: auto }
.admirers.danger { color: #b8352d; font-weight: 600 }
button { height: 2.1rem; padding-inline: 0.55rem }

label { margin: 0 0 0 auto; gap: 0.35rem; font-size: 0.8rem; font-weight: 400; color: var(--faint) }

.rarity { padding: 0.05rem 0.45rem; border-radius: 1rem; font-size: 0.72rem; font-weight: 700 }
.is-common { background: #e9e2d3; color: #5c5344 }
.is-liked { background: #d6eedf; color: #1c5c3c }
.is-prized { background: #e3dcf7; color: #4b3496 }
.is-treasure { background: #ffe08a; color: #664600 }
