dl { display: flex; flex-wrap: wrap; gap: 0.5rem 1rem; margin: 0 }
dl > div { flex: 1 1 8.5rem }
dt { margin: 0; color: var(--muted-foreground); font-weight: 400; overflow-wrap: anywhere }
dd { margin: 0 0 0 -0.25rem; font: 700 1.2rem var(--font-heading) }
small { font: 400 0.85rem var(--font-sans); white-space: nowrap }
