.charge {
  display: grid;
  flex: 1;
  grid-template: "kind title amount menu" "kind detail detail menu" / auto minmax(0, 1fr) auto auto;
  gap: 0 0.35rem;
  align-items: center;
  padding-block: 0.15rem;
}

.title { grid-area: title; font-weight: 600; overflow-wrap: anywhere }
small { grid-area: detail; color: var(--muted-foreground); font-size: 0.75rem }
.number { grid-area: amount }
.menu { grid-area: menu }

.kind { grid-area: kind; display: grid; place-content: center; width: 1.75rem; height: 1.75rem; margin-right: 0.2rem; border-radius: 0.9rem 0.9rem 0.2rem 0.2rem }
.for-room { background: #f8e0d5; color: #8c2f19 }
.for-extra { background: #d2e9e6; color: #0f4f53 }
.for-tax { background: #f9dfa4; color: #5c4000 }
