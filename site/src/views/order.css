.lot { white-space: normal; overflow-wrap: anywhere }
.bags { display: grid; justify-items: start; margin-inline: -0.25rem; font-weight: 400 }
.bags > :global(.figure) { text-align: start }
.part-bag { margin: 0; color: var(--caution); font-weight: 600; overflow-wrap: anywhere }

dl {
  display: grid;
  grid-template-columns: repeat(auto-fill, minmax(max(8.5rem, 30%), 1fr));
  gap: 0.5rem 1rem;
  margin: 0;
  overflow-wrap: anywhere;
}

dt { margin: 0; color: var(--muted-foreground); font-weight: 400 }
dd { margin: 0 0 0 -0.25rem; font: 700 1.2rem var(--font-heading) }
small { font: 400 0.85rem var(--font-sans); white-space: nowrap }
