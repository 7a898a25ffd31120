h2 small { margin-left: 0.4rem; font: 400 0.875rem var(--font-sans); letter-spacing: 0 }

.chart { display: grid; grid-template-columns: 6.5rem minmax(0, 1fr); align-items: center; padding-block: 0.25rem 0.5rem }
.room-name { padding-right: 0.5rem; font: 600 1.05rem var(--font-heading); overflow-wrap: anywhere }

.days { display: grid; grid-template-columns: repeat(15, minmax(0, 1fr)) }
.dates { grid-column: -2; font-weight: 600; text-align: center }
.dates div { padding-block: 0.45rem 0.2rem; border-radius: 2rem 2rem 0 0 }
.dates small { display: block; font-weight: 400 }
.dates .today, .dates .today small { color: #3d2900 }
.dates .today { background: var(--lamplight) }

.track { display: grid; border-top: 1px solid var(--border) }
.track > * { grid-area: 1 / 1 }
.track button { min-width: 0; height: auto; padding: 0; border-left: 1px solid var(--border); border-radius: 0; cursor: cell }
.track button.today { background: #f0bd5530 }
.track button:hover { background: var(--selected) }

/* A free night's price stands below the bars, one of which may cover its morning. */
.track .days, .track button { display: grid; grid-row: 1 / 3; grid-template-rows: subgrid; row-gap: 0 }
.quote { grid-row: 2; place-self: end center; margin-bottom: 0.15rem; color: var(--muted-foreground); font-size: 0.75rem; font-weight: 400; line-height: 1.2 }

.bookings { display: grid; grid-auto-flow: dense; grid-template-columns: repeat(30, minmax(0, 1fr)); row-gap: 2px; min-height: 2.5rem; padding-block: 0.3rem; pointer-events: none }

.booking {
  z-index: 1;
  overflow: hidden;
  margin-inline: 1px;
  padding: 0.2rem 0.7rem;
  border: 1px solid color-mix(in srgb, currentColor 35%, transparent);
  border-radius: 1rem;
  font-weight: 600;
  text-decoration: none;
  text-overflow: ellipsis;
  white-space: nowrap;
  pointer-events: auto;
}

.booking:hover { border-color: currentColor }

/* Here a day is narrower than its price, which is turned on its side to stay whole. */
@media (max-width: 60rem) {
  .quote { writing-mode: vertical-rl; rotate: 180deg }
}

@media (max-width: 44rem) {
  .chart { grid-template-columns: minmax(0, 1fr); font-size: 0.75rem }
  .room-name { font-size: 0.9rem }
  .dates small { display: none }
  .bookings { min-height: 2.2rem }
  .booking { padding-inline: 0.4rem }
}
