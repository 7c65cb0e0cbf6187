.intro { margin: 0 0.25rem 0.15rem; font-size: 0.9rem; line-height: 1.4 }

.gauges { display: grid; grid-template-columns: 1fr 1fr; gap: 1.5rem; margin: 0 0.25rem 0.6rem }

.gauge {
  display: flex;
  flex-wrap: wrap;
  align-items: baseline;
  justify-content: space-between;
  gap: 0.2rem 0.5rem;
  --fill: var(--primary);

  p { font-size: 0.85rem; color: var(--muted-foreground); font-variant-numeric: tabular-nums }
  b { color: var(--foreground) }
  &.over { --fill: var(--red) }
  &.over b { color: var(--red) }
}

.track {
  position: relative;
  width: 100%;
  height: 8px;
  overflow: hidden;
  border-radius: 4px;
  background: var(--border);

  i { position: absolute; inset: 0 auto 0 0; background: var(--fill); transition: width 0.3s }
  .change { opacity: 0.4 }
}

.truck { display: block; width: 100% }
.road { fill: var(--border) }
.sprung { transition: translate 0.6s cubic-bezier(0.3, 2, 0.5, 1) }
.paint { fill: #1f7354 }
.chassis, .tire, .partners { fill: light-dark(#27302c, #3d4843) }
.hub { fill: #cfd3cb }
.glass { fill: #cfe8ea }
.stripe, .tailgate { fill: var(--amber) }
.hold { fill: light-dark(#f8f4e8, #242b27) }
.rib { stroke: light-dark(#e7e0cc, #303934); stroke-width: 2 }
.end { fill: #e3f2e9; font-size: 12px; font-weight: 700; letter-spacing: 0.12em }
.free { fill: var(--muted-foreground); font-size: calc(19px * var(--text-scale)); text-anchor: middle }

.tailgate { transition: rotate 0.5s }
.tailgate.open { rotate: 135deg }

.cargo {
  transition: translate 0.45s ease-out;

  @starting-style { translate: 860px 0 !important }
}

.slot { fill: transparent }
.can-tick { cursor: pointer }
.goes_on .slot, .comes_off .slot { fill: color-mix(in srgb, var(--amber) 28%, transparent) }
.sticks_out .slot, .is_shifted .slot { fill: color-mix(in srgb, var(--red) 30%, transparent) }

.delay {
  fill: var(--red);
  stroke: var(--card);
  stroke-width: 5;
  paint-order: stroke;
  font-size: 17px;
  font-weight: 700;
  text-anchor: middle;
}

.manifest { margin: 0.25rem 0.25rem 0; padding: 0; border: 0; font-size: 0.8rem }
.manifest summary { padding: 0; font-weight: 400; color: var(--muted-foreground) }
.manifest ol { columns: 15rem; margin: 0.3rem 0 0 }

@media (width < 620px), (980px <= width < 1150px) {
  .gauges { gap: 0.75rem }
  .gauge p { width: 100%; font-size: 0.78rem }
  .free { font-size: calc(24px * var(--text-scale)) }
}

/* On a phone, the truck stays in sight above the list that changes it. */
@media (width < 620px) and (height > 640px) {
  .at-work:not(:has(.manifest[open])) { position: sticky; top: 0; z-index: 1 }
}
