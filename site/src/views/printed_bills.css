.toolbar { width: 100%; max-width: 50rem; margin-inline: auto }
.toolbar select { width: auto; max-width: 14rem }

.addressee { display: flex; justify-content: space-between; gap: 2rem }
.addressee > :last-child { text-align: end }
.payer { font: 600 1.25rem var(--font-heading) }

.foot { max-width: 18rem; margin-left: auto; break-inside: avoid }
.farewell { max-width: none; color: var(--brick); font: italic 1.15rem var(--font-heading); text-align: center }
