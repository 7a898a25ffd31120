.with-explanation { display: grid; grid-template-columns: minmax(0, 1fr) 18.5rem; gap: 1rem; align-items: start }

.facade { overflow-x: auto; position: relative }

table { width: 100%; border-collapse: separate; border-spacing: 0 }
th, td { padding: 0 2px; border: 0; height: auto; text-align: center; vertical-align: middle }

thead th { padding-block: 0.4rem; color: var(--foreground); font-weight: 600; white-space: nowrap }
thead small { display: block; color: var(--muted-foreground); font-weight: 400 }
.new-month { box-shadow: inset 2px 0 var(--brick) }

tbody tr:first-child > * { border-top: 1px solid var(--border); padding-top: 0.45rem }

.guest, .sum { position: sticky; z-index: 1; background: var(--card) }
.guest { left: 0; min-width: 8.5rem; padding-right: 0.5rem; text-align: start; color: var(--foreground); font-size: 1em; white-space: normal }
.sum { right: 0; padding-left: 0.75rem; text-align: end; font-weight: 700; font-variant-numeric: tabular-nums }

/* With no width of its own, a long name can't widen the nights above it. */
.room { max-width: 0; padding-bottom: 0.5rem }

.room div {
  overflow: clip;
  padding: 0 0.3rem;
  border-top: 2px solid var(--brick);
  border-radius: 0 0 0.4rem 0.4rem;
  background: light-dark(#f8e6dd, #3a241d);
  color: var(--brick);
  font-size: 0.75rem;
  font-weight: 600;
  text-overflow: ellipsis;
  white-space: nowrap;
}

/* A room's name stays in sight while a long stay is scrolled. */
.room span { position: sticky; inset-inline: 9rem 4.5rem }

@media (max-width: 56rem) {
  .with-explanation { grid-template-columns: minmax(0, 1fr) }
  .guest { min-width: 6.25rem }
  .guest small { display: none }
  .room span { inset-inline: 6.5rem 0.5rem }
  .sum { position: static }
}
