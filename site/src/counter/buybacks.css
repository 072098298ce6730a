.offers { margin: 0; padding: 0; list-style: none }
li { display: flex; align-items: center; gap: 0.6rem; padding: 0.45rem 0; border-top: 1px solid var(--line) }
li :global(.marble-icon) { font-size: 1.4rem }
small { display: block; color: var(--faint) }
.sellers { margin-left: auto; font-size: 0.85rem; color: var(--faint); text-align: right }
.sellers strong { color: #1c6b46 }
