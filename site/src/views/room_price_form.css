/* A long stay scrolls here, so that the choices below it stay in sight. */
.night-prices { margin-inline: 0; padding-inline: 0; border-block: 1px solid var(--border); max-height: min(16rem, 30dvh) }
.night-prices :global(:is(th, td)) { width: auto; min-width: 0; height: auto; padding: 0.25rem 0.4rem; overflow-wrap: anywhere }
.night-prices :global(table) { width: 100%; min-width: 0; table-layout: auto }
.sum { margin-block: 0.4rem 0 }
