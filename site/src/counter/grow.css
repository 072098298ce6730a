ol { margin: 0; padding: 0; list-style: none }
li { display: flex; flex-wrap: wrap; align-items: center; justify-content: space-between; padding: 0.55rem 0; border-top: 1px solid var(--line) }
small, .is-ahead { color: var(--faint) }
.here { color: #1c6b46 }
.kinds { display: flex; gap: 1rem; width: 100%; margin: 0.2rem 0 0; font-size: 0.88rem }
