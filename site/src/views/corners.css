h3 { margin: 0.5rem 0 0 }
.corners { display: grid; grid-template-columns: minmax(0, 1fr); gap: 0.4rem; outline: none }
.places { display: flex; flex-wrap: wrap; gap: 0.3rem }
.places button { gap: 0.35rem; padding-inline: 0.3rem 0.5rem }
.places button[aria-pressed="true"] { outline: 2px solid var(--amber) }
.places span:last-child { max-width: 7rem; overflow: hidden; text-overflow: ellipsis }
.places :global(.pin) { width: 1.3rem; height: 1.3rem; font-size: 0.7rem }

/* It has room for its longer sentence, so that the map doesn't move between the two presses. */
.how { height: 2.6em; margin: 0; overflow: hidden; font-size: 0.8rem; line-height: 1.3; color: var(--muted-foreground) }

.streets {
  display: grid;
  grid-template-columns: repeat(13, minmax(0, 1fr));
  border-radius: 8px;
  background: light-dark(#e9e3d2, #2a322d);
}

/* Each corner draws its own crossing of two streets. */
.corner {
  display: grid;
  place-items: center;
  min-width: 0;
  height: 2.6rem;
  padding: 0;
  border-radius: 0;
  background:
    linear-gradient(var(--card) 0 0) center / 100% 6px no-repeat,
    linear-gradient(var(--card) 0 0) center / 6px 100% no-repeat;

  &:focus-visible { outline-offset: -2px }
  .holding &:hover { background-color: color-mix(in srgb, var(--amber) 40%, transparent) }
  &.held :global(.pin) { outline: 3px solid var(--amber) }
  &.clash :global(.pin) { outline: 3px solid var(--red) }
}

.field-error { overflow-wrap: anywhere }

@media (width < 620px) {
  .streets { margin-inline: -0.75rem }
  .corner { height: 2.1rem }
  .corner :global(.pin) { width: 1.4rem; height: 1.4rem; font-size: 0.75rem }
}
