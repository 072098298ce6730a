section { padding-top: 0.6rem }
.tournament { margin-top: 0.3rem; border-top: 1px solid var(--line) }
.line { display: flex; flex-wrap: wrap; align-items: center; gap: 0.5rem }
select { width: auto; background-color: white }
label { margin: 0.5rem 0 0; font-weight: 400 }
.outcome { min-height: 1.3em; margin: 0.5rem 0; font-size: 0.88rem }

.poster { display: flex; align-items: center; gap: 0.7rem; padding: 0.7rem; border: 2px dashed #d9a930; border-radius: 10px; background: #fff3cd }
.poster p { flex: 1; margin: 0 }
.poster :global(.marble-icon) { font-size: 1.8rem }
