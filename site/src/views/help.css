.help { width: min(42rem, 100% - 1rem); max-width: none; font-size: 0.9rem }
h2 { margin: 0 }
ul { display: grid; gap: 0.5rem; padding: 0; list-style: none }
.help :global(:is(td, th)) { white-space: normal }
.colors { font-size: 0.82rem }
.colors b { margin-right: 0.6em; color: var(--tone); white-space: nowrap }
.terms { display: grid; grid-template-columns: fit-content(35%) 1fr; gap: 0.3rem 1rem }
.terms :is(dt, dd) { margin: 0 }
