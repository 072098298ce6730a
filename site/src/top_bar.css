.top-bar {
  position: sticky;
  top: 0;
  z-index: 5;
  display: flex;
  align-items: center;
  gap: 0.5rem 2rem;
  padding: 0.55rem max(1rem, (100% - 1500px) / 2);
  background: var(--shop-green);
  color: #fff6e2;
  border-bottom: 3px solid var(--gold);
}

h1 { display: flex; align-items: center; gap: 0.5rem; margin: 0; font-size: 1.4rem; color: var(--gold) }
.help { flex: none; width: 1.9rem; height: 1.9rem; min-height: 0; margin: 0 auto 0 -1rem; padding: 0; border: 1px solid #c5d8cf; border-radius: 50%; background: none; color: inherit; font-weight: 700 }
dl { display: flex; gap: 2rem; margin: 0; white-space: nowrap }
dt { font-size: 0.78rem; font-weight: 400; color: #c5d8cf }
dd { margin: 0; font-size: 1.15rem; font-weight: 700; font-variant-numeric: tabular-nums }
.owing { color: #ffab9e }

.craze dd { display: flex; align-items: center; gap: 0.6rem }
.meter { display: flex; width: 7rem; height: 0.7rem; overflow: hidden; border-radius: 1rem }
.meter span { transition: width 0.6s }
.at-marbles { background: var(--playing) }
.at-comics { background: var(--bored) }
.at-rope { background: var(--skipping) }

.bell {
  flex: none;
  width: 10.5rem;
  height: 2.75rem;
  border: none;
  background: var(--gold);
  color: #2c2008;
  font-size: 1.05rem;
  font-weight: 700;
  box-shadow: 0 3px 0 #b08520;
}

.bell:hover { background: #ffd97e }
.bell:focus-visible { outline-color: white }

@media (max-width: 1100px) {
  h1 { font-size: 1.05rem }
  .top-bar, dl { column-gap: 1.2rem }
  .help { margin-left: -0.5rem }
}

/* On a phone the bar scrolls away, and the bell stays under the thumb. */
@media (max-width: 860px) {
  .top-bar { position: static; flex-wrap: wrap }
  dl { width: 100%; justify-content: space-between; gap: 0.5rem }
  dt { font-size: 0.72rem }
  dd { font-size: 1rem }
  .meter { width: 3rem }
  .bell { position: fixed; inset: auto 0 0; z-index: 5; width: 100%; height: 3.2rem; border-radius: 0 }
}
