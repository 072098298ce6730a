.last-week { display: flex; flex-wrap: wrap; align-items: start; gap: 1rem 2rem; padding-top: 0.5rem }
.stories { flex: 3 1 20rem; margin: 0; padding: 0; list-style: none }
li { display: flex; align-items: center; gap: 0.7rem; padding: 0.25rem 0 }
li :global(svg) { flex: none; width: 2rem; height: 2rem }

.receipt { display: block; flex: 1 1 13rem; margin: 0; padding: 0.8rem 1rem; background: white; box-shadow: var(--lift); font-family: ui-monospace, Menlo, monospace; font-size: 0.85rem }
.receipt div { display: flex; justify-content: space-between; gap: 1rem; padding: 0.1rem 0 }
.receipt div:last-child { margin-top: 0.3rem; padding-top: 0.4rem; border-top: 1px dashed var(--faint); font-weight: 700 }
dt, dd { margin: 0; color: inherit; font: inherit }
