.map-panel { padding: 0; overflow: hidden }
.map-panel > svg { display: block; width: 100% }

.block { fill: light-dark(#f1ede1, #222925) }
.block.park { fill: light-dark(#d9e8cf, #21382b) }

.trail, .ahead { fill: none; stroke-linecap: round; stroke-linejoin: round }
.trail { stroke: color-mix(in srgb, var(--primary-text) 45%, transparent); stroke-width: 4 }
.ahead { stroke: #dd9a00; stroke-width: 5; stroke-dasharray: 1 9 }

.marker {
  color: var(--card);

  &.can-go { cursor: pointer }
  &.can-go:hover .plate { stroke: var(--amber) }
  &.is-past { opacity: 0.5 }
}

/* In a tall font, a name on the street above can reach the rim, so the rim takes no taps. */
.plate { fill: var(--tone); stroke: var(--card); stroke-width: 3; pointer-events: fill }
.initial { fill: var(--card); font-size: 14px; font-weight: 700; text-anchor: middle }
.name, .until { stroke: var(--card); stroke-width: 3; stroke-linejoin: round; paint-order: stroke }
.name { fill: var(--tone); font-weight: 700; text-rendering: geometricPrecision }
.until { fill: var(--muted-foreground); font-size: 11px }

/* One slide follows the other, so the truck keeps to the streets. */
.across { transition: translate 0.45s ease-in; color: #17332a; pointer-events: none }
.down { transition: translate 0.3s 0.45s ease-out }
.you { fill: var(--amber); stroke: var(--card); stroke-width: 3 }
