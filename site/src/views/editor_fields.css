h3 { margin: 0.5rem 0 0 }
.fields { display: grid; align-items: start; gap: 0.4rem 0.6rem }
.fields label { gap: 0.15rem; min-width: 0; font-size: 0.8rem }
.fields :is(input:not([type="checkbox"]), select) { width: 100%; min-width: 0 }
.fields small { font-size: 0.74rem; line-height: 1.25 }

.day { grid-template-columns: 2fr 1fr 1fr 8.5rem 1fr }
.site { grid-template-columns: 6.5rem 8.5rem 5.5rem 5.5rem 1fr }
.site > b { padding-top: 1.7rem; color: var(--tone) }
.takes { display: flex; flex-wrap: wrap; gap: 0.15rem 0.8rem; font-size: 0.8rem }
.takes > span { width: 100%; font-weight: 500 }
.takes label { gap: 0.35rem; font-weight: 400 }

.bookings { display: grid; gap: 0.6rem; outline: none }
.booking { grid-template-columns: 1fr 8.5rem 6rem 8.5rem 8.5rem auto }
.remove { margin-top: 1.3rem }

@media (width < 800px) {
  .day, .site, .booking { grid-template-columns: 1fr 1fr }
  .site { grid-template-columns: 1.7fr 1fr 1fr }
  .site, .booking { position: relative; padding-top: 0.6rem; border-top: 1px solid var(--border) }
  .words-entry, .site > b, .takes { grid-column: 1 / -1 }
  .site > b { padding: 0 }
  .takes label { min-height: 1.8rem; align-items: center }
  .booking .words-entry { margin-right: 2.8rem }
  .remove { position: absolute; inset: 0.6rem 0 auto auto }
}
