section { display: flex; flex-wrap: wrap; align-items: center; justify-content: space-between; gap: 0.4rem 0.6rem; padding: 0.6rem 0; border-top: 1px solid var(--line) }
header { display: flex; flex: 1 1 11rem; align-items: center; gap: 0.6rem }
header :global(.marble-icon) { font-size: 1.9rem }
small, em, .number, .later { color: var(--faint) }
#next-edition header { flex-basis: 100% }
#why-not { width: 100%; margin: 0; font-size: 0.88rem }

.standing { padding: 0.1rem 0.55rem; border-radius: 1rem; background: #d6eedf; color: #1c5c3c; font-size: 0.8rem }
.is-classic { background: #ffe08a; color: #664600 }
.is-lost { background: #e9e2d3; color: #5c5344 }

ol { width: 100%; margin: 0; padding: 0; columns: 9.5rem; column-gap: 0.5rem; list-style: none; font-size: 0.82rem }
li { display: flex; align-items: center; min-height: 1.5rem; margin: 0; break-inside: avoid }
li button { font-size: inherit }
.number { flex: none; width: 3.1rem }
