.suggestion {
  display: flex;
  align-items: center;
  gap: 1rem;
  padding: 0.75rem 0.9rem;
  border-radius: var(--radius);
  background: color-mix(in oklab, var(--primary) 12%, var(--card));

  div { flex: 1 }
  p { margin-top: 0.2rem; font-size: 0.85rem; line-height: 1.35 }
}

.group {
  display: flex;
  align-items: baseline;
  justify-content: space-between;
  margin: 0.7rem 0.4rem 0.15rem;
}

.legend {
  display: flex;
  gap: 0.8rem;
  font-size: 0.72rem;
  color: var(--muted-foreground);

  span::before {
    content: "";
    display: inline-block;
    width: 0.9em;
    height: 0.7em;
    margin-right: 0.35em;
    background: var(--fill);
  }

  b { margin-left: 0.8rem; font-weight: 400 }
  .room::before { width: 2px; height: 0.9em; vertical-align: -0.1em }
}

.quoted { --fill: light-dark(#9aa39b, #6d7870) }
.likely { --fill: var(--amber) }
.room { --fill: var(--foreground) }

.stops { list-style: none; margin: 0; padding: 0 }
.stops li + li { border-top: 1px solid var(--border) }

.stop {
  display: grid;
  grid-template-columns: auto minmax(0, 1fr) minmax(0, 1.3fr) 3.4rem;
  align-items: center;
  gap: 0.6rem;
  width: 100%;
  min-height: 2.9rem;
  padding: 0.2rem 0.4rem;
  border-radius: 6px;
  font-size: 0.88rem;
  line-height: 1.25;
  text-align: start;
  white-space: normal;

  &:hover:enabled { background: var(--muted) }
  &:disabled { opacity: 1; color: var(--muted-foreground) }
  &:disabled :global(.pin) { opacity: 0.4 }
  small { font-size: 0.74rem }
}

.who, .outlook { display: grid }
.outlook { text-align: end; white-space: nowrap; font-variant-numeric: tabular-nums }
.who .time { white-space: nowrap }
.outlook b { font-weight: 500 }
.suggested .outlook b { color: var(--primary-text); font-weight: 700 }
.wait { grid-column: 3 / -1; margin-top: -0.6rem; text-align: end; color: var(--amber-text) }
.obstacle { grid-column: 3 / -1; font-size: 0.78rem }

.load { display: grid; grid-template-columns: 1fr auto; align-items: center; gap: 0.1rem 0.4rem }
.size { grid-column: 1 / -1; font-size: 0.78rem }
.fit { width: 4.5rem; white-space: nowrap }
.fit-tight { color: var(--amber-text) }
.fit-too_big, .fit-too_heavy { color: var(--red) }

.guess-bar {
  position: relative;
  height: 7px;
  background: var(--border);

  i { position: absolute; inset-block: 0; background: var(--fill) }
  .room { inset-block: -3px; width: 2px; margin-left: -1px }
}

.learned { margin: 0.2rem 0.4rem 0; font-size: 0.78rem; color: var(--muted-foreground) }

@media (width < 620px) {
  .stop {
    grid-template-columns: auto 5.6rem minmax(0, 1fr) 3.2rem;
    gap: 0.45rem;
    padding: 0.3rem 0;
  }

  .who small, .size { font-size: 0.72rem }
  .legend b { margin: 0 }
}
