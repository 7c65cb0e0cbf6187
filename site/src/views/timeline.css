header {
  display: flex;
  flex-wrap: wrap;
  align-items: baseline;
  justify-content: space-between;
  gap: 0.2rem 1rem;
}

header p {
  display: flex;
  flex-wrap: wrap;
  gap: 0 0.9rem;
  font-size: 0.74rem;
  color: var(--muted-foreground);
}

header span::before {
  content: "";
  display: inline-block;
  width: 0.9em;
  height: 0.7em;
  margin-right: 0.35em;
  background: var(--fill);
}

.driving { --fill: light-dark(#b9bfb6, #5b665f) }
.waiting { --fill: light-dark(#5aa9a3, #4f9c97) }
.handling { --fill: var(--amber) }
.shifting { --fill: var(--red) }
.spans rect { fill: var(--fill) }

.chart { position: relative; margin: 0.4rem 0 1.1rem }
.chart > svg { display: block; width: 100%; height: 3.8rem; overflow: visible }
.capacity { fill: light-dark(#f6f2e6, #222925) }
.fill { fill: color-mix(in srgb, var(--primary-text) 22%, transparent) }

.level {
  fill: none;
  stroke: var(--primary-text);
  stroke-width: 2;
  vector-effect: non-scaling-stroke;
}

.rival {
  fill: none;
  stroke: var(--muted-foreground);
  stroke-dasharray: 3 3;
  vector-effect: non-scaling-stroke;
}

header .rival-key::before { height: 0.3em; border-top: 2px dotted }

.closing, .now { position: absolute; inset-block: 0 }
.closing { padding: 2px; border-left: 2px dotted var(--tone); color: var(--tone); line-height: 1 }
.crowded.tone-scrapyard { top: 1.2rem }
.crowded.tone-charity { top: 2.4rem }
.now { border-left: 2px solid var(--foreground); transition: left 0.6s }
.hour { position: absolute; top: 100%; font-size: 0.7rem; white-space: nowrap }
