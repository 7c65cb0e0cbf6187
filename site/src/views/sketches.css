.sketch {
  fill: none;
  stroke: color-mix(in oklab, var(--tone) 45%, black);
  stroke-width: 1.6;
  stroke-linejoin: round;
  stroke-linecap: round;
}

.pale { fill: color-mix(in oklab, var(--tone) 34%, white) }
.strong { fill: color-mix(in oklab, var(--tone) 85%, white) }
.thumbnail { flex: none; width: 1.9rem; height: 2.5rem; overflow: visible }
.thumbnail .sketch { stroke-width: 3 }
