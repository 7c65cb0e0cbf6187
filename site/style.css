@import "stet/look";

@palette { color: #1d6b4f; gray: warm }

:root {
  --page-width: 1480px;
  --eyebrow: 600 0.7rem / 1.2 var(--font-sans);
  --paper: light-dark(#efeadc, #141815);
  --amber: #f0b429;
  --amber-text: light-dark(#8a5a00, #f0b429);
  --red: light-dark(#c2361f, #ff8a75);
}

:root, body { background: var(--paper) }

:where(.panel) :where(h2, h3, p) { margin-block: 0 }

h3 {
  font: var(--eyebrow);
  letter-spacing: 0.06em;
  text-transform: uppercase;
  color: var(--muted-foreground);
}

/* Each place has a color, which the junk that's bound for it shares. */
.tone-job { --tone: light-dark(#33423b, #c4cfc7) }
.tone-yard { --tone: light-dark(#1d6b4f, #5cc39a) }
.tone-dump { --tone: light-dark(#96652a, #d2a060) }
.tone-scrapyard { --tone: light-dark(#2f6f9f, #74b2e0) }
.tone-charity { --tone: light-dark(#9a4494, #dd92d6) }
.tone-refused { --tone: light-dark(#6b6f6c, #a3a8a4) }

.pin {
  display: inline-grid;
  flex: none;
  place-items: center;
  width: 1.75rem;
  height: 1.75rem;
  border-radius: 7px;
  background: var(--tone);
  color: var(--card);
  font-size: 0.85rem;
  font-weight: 700;

  &.tone-job { border-radius: 50% }
}

.desk {
  display: grid;
  grid-template-columns: minmax(0, 1fr) 31rem;
  grid-template-rows: auto auto 1fr;
  align-items: start;
  gap: 0.75rem;
  max-width: var(--page-width);
  margin-inline: auto;
  padding: 0.75rem 1rem 2rem;
}

.panel {
  padding: 0.75rem;
  border: 1px solid var(--border);
  border-radius: 12px;
  background: var(--card);
}

.console { grid-column: 2; grid-row: 1 / span 3; outline: none }

/* The partners' own names may be long, and have no spaces. */
.console h2, .who b, .let-downs, .departures b, dialog :is(h2, p) { overflow-wrap: anywhere }
.losses p { color: var(--foreground) }

.console h2 { font-size: 1.3rem; line-height: 1.15 }

.console h2 small {
  display: block;
  font: var(--eyebrow);
  letter-spacing: 0.06em;
  text-transform: uppercase;
  color: var(--primary-text);
}

.log { grid-column: 1 / -1 }
.log h3 { margin-bottom: 0.4rem }
:is(.panel, dialog) table { font-size: 0.82rem; white-space: nowrap }
:is(.panel, dialog) :is(td, th) { height: auto; padding: 0.35rem 0.5rem }

/* The lists of things to load and to unload. */
.work-list { display: grid; gap: 3px; margin: 0; padding: 0; list-style: none }

.work-list > li {
  display: flex;
  padding: 0.1rem 0.6rem;
  border: 1px solid var(--border);
  border-radius: 8px;
}

.work-list > li:has(.in-the-way) {
  border-color: color-mix(in srgb, var(--red) 45%, transparent);
  background: color-mix(in srgb, var(--red) 7%, var(--card));
}

.list-end { margin: 0.25rem 0.4rem; font-size: 0.78rem; color: var(--muted-foreground) }

@media (width < 980px) {
  .desk { grid-template-columns: minmax(0, 1fr); padding-inline: 0.5rem }
  .console { grid-area: auto }
}
