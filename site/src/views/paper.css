.paper > :global(:not(header)) { margin-top: 1.5rem }
.paper + .paper { break-before: page }

header { display: flex; flex-wrap: wrap; gap: 0.9rem; padding-bottom: 1rem; border-bottom: 3px double var(--input) }
svg { width: 2.6rem; height: 3.7rem; fill: none; stroke: var(--brick); stroke-width: 0.9 }
.house { flex: 1 1 10rem }
.house strong, h2 { font: 600 1.45rem var(--font-heading) }
.heading { margin-left: auto; text-align: end }

.paper :global(h3) { margin-bottom: 0.25rem; font: 600 1.15rem var(--font-heading); break-after: avoid }
.paper :global(table) { width: 100% }
.paper :global(:is(th, td)) { height: auto; padding-block: 0.3rem; white-space: normal }
.paper :global(td.number) { white-space: nowrap }
.paper :global(tr) { break-inside: avoid }

@media screen {
  .paper {
    width: 100%;
    max-width: 50rem;
    margin-inline: auto;
    padding: clamp(1rem, 5vw, 3rem);
    border: 1px solid var(--border);
    background: var(--card);
    box-shadow: 0 0.4rem 1.5rem #3d290018;
  }
}

@media screen and (max-width: 32rem) {
  .paper :global(:is(th, td)) { padding-inline: 0.2rem; font-size: 0.75rem }
  .house strong, h2 { font-size: 1.15rem }
}

@media print {
  .paper :global(a) { color: inherit; text-decoration: none }
}
