.totals { display: grid; gap: 0.2rem; margin: 0; font-variant-numeric: tabular-nums }
.totals div { display: flex; justify-content: space-between; gap: 1rem }
.totals :is(dt, dd) { margin: 0; color: inherit; font: inherit }
.totals .total { margin-top: 0.2rem; padding-top: 0.4rem; border-top: 3px double var(--input); font: 600 1.35rem var(--font-heading) }
.balance { font-weight: 600 }
