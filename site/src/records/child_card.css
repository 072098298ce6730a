header { --portrait: 4rem; display: flex; align-items: center; gap: 0.9rem }
header button { align-self: start; margin-left: auto }
h2, p { margin: 0 }
h2 { font-size: 1.5rem }
#standing, #savings, dt, small { color: var(--faint); font-size: 0.82rem }
#behind { margin-top: 0.8rem; padding: 0.3rem 0.6rem; border-radius: 8px; background: #fdeec2; font-size: 0.88rem }

dl { display: grid; grid-template-columns: repeat(4, 1fr); gap: 0.8rem; margin: 1rem 0 0.4rem }
#savings { margin-bottom: 0.8rem }
dd { margin: 0; font-size: 1.1rem; font-weight: 700 }
.gauge, .gauge span { display: block; height: 5px; border-radius: 3px; background: var(--line) }
.gauge span { background: var(--playing) }

.pouch { margin: 0 0 0.8rem; padding: 0; list-style: none }
.pouch li { display: grid; grid-template-columns: auto auto 1fr; align-items: center; gap: 0 0.5rem; padding: 0.25rem 0; border-top: 1px solid var(--line) }
li small { margin-left: auto; text-align: right }
.numbers { grid-column: 2 / -1; font-size: 0.88rem }
.has-none strong { color: var(--faint); font-weight: 400 }
#games { margin-bottom: 0.8rem; font-size: 0.9rem }
h3 { margin: 0; font: inherit; font-weight: 700 }
ol { margin: 0; padding: 0; list-style: none }
.grudges { margin-top: 0.3rem; font-size: 0.9rem }
