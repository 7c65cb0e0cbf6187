.top-bar {
  color-scheme: dark;
  display: flex;
  flex-wrap: wrap;
  align-items: center;
  justify-content: space-between;
  gap: 0.4rem 1.5rem;
  padding: 0.5rem max(1rem, (100% - var(--page-width)) / 2 + 1rem);
  border-bottom: 3px solid var(--amber);
  background: #17332a;
  color: #f4f1e6;
}

h1 {
  margin: 0;
  display: flex;
  align-items: center;
  gap: 0.5rem;
  font-size: 1.1rem;
  white-space: nowrap;
}

h1 :global(svg) { width: 1.5rem; height: 1.5rem; color: var(--amber) }

.figures {
  display: flex;
  align-items: end;
  gap: 1.3rem;
  margin: 0;
  font-variant-numeric: tabular-nums;
  white-space: nowrap;

  dt { font: var(--eyebrow); color: #a9c2b5 }
  dd { margin: 0; font-weight: 600; line-height: 1.7rem }
  .major dd { min-width: 4.5rem; font-size: 1.35rem }
  .wasted dd { color: #ffa08f }
}

.controls { display: flex; gap: 0.15rem }
.controls button { color: inherit }
.title { max-width: 12rem; overflow: hidden; text-overflow: ellipsis }
.controls button:hover:enabled { background: #ffffff22 }

@media (width < 1180px) {
  .figures { order: 1; width: 100%; justify-content: space-between; gap: 0.5rem }
}

@media (width < 620px) {
  .top-bar { column-gap: 0; padding-inline: 0.75rem }
  h1 { flex: 1; font-size: 0.95rem; white-space: normal }
  h1 :global(svg) { display: none }
  .controls { gap: 0 }
  .title { max-width: 5.5rem }
  .controls button { padding-inline: 0.4rem }
  .figures { display: grid; grid-template-columns: repeat(5, auto); row-gap: 0.1rem }
  .figures .major:first-child { grid-column: 1 / 3 }
  .figures .major + .major { grid-column: 3 / -1 }
}
