.toolbar { width: 100%; max-width: 50rem; margin-inline: auto }
.toolbar select { width: auto; max-width: 14rem }

.addressee { display: flex; justify-content: space-between; gap: 2rem }
.addressee > :last-child { text-align: end }
.payer { font: 600 1.25rem var(--font-heading) }

.foot { max-width: 18rem; margin-left: auto; break-inside: avoid }
.farewell { max-width: none; color: var(--brick); font: italic 1.15rem var(--font-heading); text-align: center }

.lines td { vertical-align: baseline }

/* A phone has no room for a list of runs between two columns, so the details go below them. */
@media screen and (max-width: 32rem) {
  .lines:has(div + div) tr { display: grid; grid-template-columns: minmax(0, 1fr) auto; border-bottom: 1px solid var(--border) }
  .lines:has(div + div) :is(th, td) { border: 0 }
  .lines:has(div + div) th:nth-child(2) { display: none }
  .lines:has(div + div) td:nth-child(2) { grid-area: 2 / 1 / 3 / 3; padding-top: 0 }
}
