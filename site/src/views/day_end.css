.verdict {
  padding: 0.9rem;
  border-radius: var(--radius);
  background: color-mix(in oklab, var(--primary) 12%, var(--card));

  p { margin: 0.2rem 0 0.7rem }
  dl { margin: 0; font-size: 0.85rem }

  dl > div {
    display: grid;
    grid-template-columns: 8.5rem 1fr;
    align-items: center;
    padding: 0.15rem 0;
  }

  dt { font-weight: 400; color: var(--foreground) }
  dd { display: flex; align-items: center; gap: 0.4rem; margin: 0; white-space: nowrap }
  i { height: 0.9rem; border-radius: 3px; background: light-dark(#9fb0a5, #5b665f) }
  .yours, .yours dt { font-weight: 700 }
  .yours i { background: var(--primary-text) }
}

.again { margin-block: 0.75rem }
.again button { flex: 1 }
h3 { margin: 1rem 0.4rem 0.2rem }

.let-downs { margin: 0 0.4rem 0.75rem; padding: 0; list-style: none; font-size: 0.88rem }

.departures {
  margin: 0;
  padding: 0;
  list-style: none;
  font-size: 0.88rem;

  li { display: flex; align-items: center; gap: 0.5rem; padding: 0.3rem 0 0.3rem 0.4rem }
  li + li { border-top: 1px solid var(--border) }
  p { display: grid; flex: 1; line-height: 1.3 }
  small { font-size: 0.76rem; color: var(--muted-foreground) }
}
