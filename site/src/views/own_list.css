header { justify-content: space-between; margin-top: 1rem }
header h3 { margin: 0 }
.own-days { outline: none }
.own-days > li { gap: 0.15rem }
.named { flex: 1; min-width: 0; overflow-wrap: anywhere }
.hint { margin: 0.4rem 0; font-size: 0.8rem; color: var(--muted-foreground) }
