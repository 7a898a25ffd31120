/* A room's two prices stay side by side, even on a phone. */
.pair { display: grid; grid-template-columns: 2fr 3fr; align-items: end; overflow-wrap: anywhere }
.pair > :global(.field-error) { grid-column: 1 / -1 }
