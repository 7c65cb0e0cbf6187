.aboard { display: flex; flex: 1 }
.offer { color: var(--foreground); font-weight: 600 }
.shifting { color: var(--red) }
.restacked { margin: 0.25rem 0.4rem; font-size: 0.82rem; line-height: 1.35 }
