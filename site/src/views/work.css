.work-header {
  display: grid;
  grid-template-columns: auto 1fr;
  align-items: center;
  gap: 0.3rem 0.7rem;
  padding: 0.75rem 0.9rem;
  border-radius: var(--radius);
  background: color-mix(in oklab, var(--amber) 20%, var(--card));

  p { grid-column: 1 / -1; font-size: 0.88rem }
}

.picks { display: flex; flex-wrap: wrap; align-items: center; margin: 0.4rem 0 0.2rem }
.picks p { flex: 1 1 11rem }

.item {
  display: flex;
  flex: 1;
  align-items: center;
  gap: 0.6rem;
  font-size: 0.88rem;
  font-weight: 400;
  line-height: 1.25;

  small { font-size: 0.74rem }
  input { margin: 0 }
  &.unticked :global(.thumbnail) { opacity: 0.45 }
  &.unticked b { font-weight: 400 }
}

.what { display: grid; flex: 1 }
.note { display: grid; text-align: end; font-size: 0.78rem; color: var(--muted-foreground) }

.summary {
  position: sticky;
  bottom: 0;
  display: flex;
  align-items: center;
  gap: 1rem;
  margin-top: 0.5rem;
  padding: 0.7rem 0.4rem 0.4rem;
  border-top: 1px solid var(--border);
  background: var(--card);

  p { display: grid; flex: 1; line-height: 1.35 }
}

.problem { color: var(--red) }

@media (width < 620px) {
  .picks p { flex-basis: 100%; order: 1 }
}
