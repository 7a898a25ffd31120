@media screen {
  .year-and-month { display: grid; grid-template-columns: minmax(14rem, 1fr) minmax(0, 50rem); gap: 1rem; align-items: start }
  .year { display: grid; gap: 0.1rem; padding: 0.75rem }
  .handover { display: flex; flex-wrap: wrap; gap: 0.5rem; align-items: center; margin-bottom: 1rem }
}

.handover p { flex: 1 1 12rem; max-width: none; margin: 0 }

.year header { display: flex; grid-column: 1 / -1; align-items: center; justify-content: space-between; margin-bottom: 0.4rem }
.year header > * { margin: 0 }

.month { display: grid; grid-template-columns: 1fr auto; gap: 0.2rem; height: auto; padding: 0.45rem 0.6rem; border-radius: 0.4rem; color: inherit; text-decoration: none }
.month span { display: flex; gap: 0.3rem; align-items: center }
.month:hover { background: var(--muted) }
.month[aria-current] { background: var(--selected); font-weight: 600 }
.bar { grid-column: 1 / -1; height: 0.3rem; border-radius: 1rem; background: var(--lamplight) }

@media screen and (max-width: 56rem) {
  .year-and-month { grid-template-columns: minmax(0, 1fr) }
  .year { grid-template-columns: repeat(4, 1fr) }
  .month { grid-template-columns: 1fr; gap: 0; padding: 0.3rem; font-size: 0.8rem }
}
