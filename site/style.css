@import "stet/look";

@palette { color: #b8352d; gray: warm }

:root {
  --font-heading: "Iowan Old Style", "Palatino Linotype", Palatino, Georgia, serif;
  --radius: 10px;
  --paper: #f6ecd8;
  --sheet: #fffaf0;
  --line: #e2d3b4;
  --ink: #33261d;
  --shop-green: #1f3d39;
  --gold: #f2c65f;
}

body { background: var(--paper); color: var(--ink) }

.definitions { position: absolute; width: 0; height: 0 }
.marble-icon { display: inline-block; width: 1.25em; height: 1.25em; vertical-align: -0.28em; flex: none }
