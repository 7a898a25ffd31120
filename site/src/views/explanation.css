aside.panel { position: sticky; top: 4.25rem; display: grid; gap: 1rem; padding: 1.25rem }

h3 { font: 600 1.2rem var(--font-heading); overflow-wrap: anywhere }

.verdict { display: grid; padding: 0.75rem 1rem; border-radius: 0.5rem; background: var(--lagoon); color: #fff }
.verdict strong { color: var(--lamplight); font: 600 2rem var(--font-heading) }

dl { display: grid; grid-template-columns: auto 1fr; gap: 0.6rem 0.9rem; margin: 0 }
dt { font-size: inherit; color: var(--muted-foreground) }
dd { margin: 0 }

@media (max-width: 56rem) {
  aside.panel { position: static; scroll-margin-block: 4.5rem }
}
