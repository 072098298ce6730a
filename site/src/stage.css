.stage { scroll-margin-top: 5rem; overflow: hidden; border-radius: 14px; background: var(--sheet); box-shadow: var(--lift) }
footer { display: flex; flex-wrap: wrap; align-items: center; gap: 0.4rem 1rem; padding: 0.5rem 0.9rem }
p { flex: 1 1 18rem; margin: 0 }
