.roll { --portrait: 1.6rem; display: grid; grid-template-columns: minmax(0, 1fr); gap: 0.6rem; padding-top: 0.5rem }
.who { display: inline-flex; align-items: center; gap: 0.5rem; vertical-align: middle }
