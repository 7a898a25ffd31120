/* On a phone's card, the prices have a line to themselves. */
.panel :global(td:has(.season-prices)) { grid-column: 1 / -1; flex-basis: 100% }
