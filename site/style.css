@import "stet/look";

@palette { color: #b8352d; gray: warm }

:root {
  --font-heading: "Iowan Old Style", "Palatino Linotype", Palatino, Georgia, serif;
  --radius: 10px;
  --paper: #f6ecd8;
  --sheet: #fffaf0;
  --line: #e2d3b4;
  --ink: #33261d;
  --faint: #6d5f4e;
  --shop-green: #1f3d39;
  --gold: #f2c65f;
  --playing: #3fb58a;
  --bored: #b5ad9c;
  --skipping: #f58ab5;
  --lift: 0 1px 2px #5a3d1430, 0 4px 14px #5a3d1418;
}

.page { min-height: 100dvh; background: var(--paper); color: var(--ink) }

main {
  display: grid;

  /* The yard is no wider than lets all of it fit in the window's height. */
  grid-template-columns: minmax(0, max(38rem, (100dvh - 9.5rem) * 1.515)) minmax(26rem, 1fr);
  grid-template-rows: auto 1fr auto;
  align-items: start;
  gap: 1rem;
  padding: 1rem max(1rem, (100% - 1500px) / 2) 3rem;
}

main > footer { grid-column: 1 / -1; font-size: 0.85rem; color: var(--faint); text-align: center }

#unreadable { margin: 0; padding: 0.6rem 1rem; background: #ffd5cc; text-align: center }

.sheet { min-width: 0; padding: 0.3rem 1rem 0.8rem; border-radius: 14px; background: var(--sheet); box-shadow: var(--lift) }
.counter { grid-row: span 2 }
.sheet [role=tabpanel] { margin: 0; padding: 0.3rem 0 0 }
.bare { display: block; min-width: 0; margin: 0; padding: 0; border: none }
.sheet h3 { margin: 0; font-size: 1.08rem }
.hint { margin: 0.5rem 0 0.7rem; font-size: 0.88rem; color: var(--faint) }
.hint strong { color: var(--ink) }

@media (max-width: 860px) {
  main { grid-template-columns: minmax(0, 1fr); grid-template-rows: none; padding: 0.6rem 0.6rem 5rem }
}

/* These dialogs open with the focus on a button at their end. It stays in sight, so that the browser
   doesn't scroll down to it, and it covers the dialog's padding, so that no text shows below it. */
[role=alertdialog] > :is(footer, .confirm-buttons) {
  position: sticky;
  bottom: -1.5rem;
  margin-bottom: -1.5rem;
  padding-block: 0.4rem 1.5rem;
  background: inherit;
}

.definitions { position: absolute; width: 0; height: 0 }
.marble-icon { display: inline-block; width: 1.25em; height: 1.25em; vertical-align: -0.28em; flex: none }
