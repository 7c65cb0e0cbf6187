.editor { width: min(56rem, 100% - 1rem); max-width: none; padding-bottom: 0; scroll-padding-block: 3rem 7rem }
form { max-width: none }
h2 { margin: 0 }
.piles { display: flex; align-items: center; gap: 0.75rem }
.piles p { flex: 1; margin: 0; font-size: 0.82rem; color: var(--muted-foreground) }

footer {
  position: sticky;
  bottom: 0;
  z-index: 1;
  display: flex;
  flex-flow: row nowrap;
  align-items: center;
  margin: 0;
  padding-block: 0.75rem;
  border-top: 1px solid var(--border);
  background: var(--card);

  p { flex: 1; margin: 0; font-size: 0.85rem; color: var(--red) }
}
