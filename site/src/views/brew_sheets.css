hgroup { break-after: avoid }
h3 { font-size: 1.25rem }
h4 { margin: 0; font: 700 1.1rem var(--font-heading) }

.sheets {
  display: grid;
  grid-template-columns: repeat(auto-fill, minmax(min(100%, 22rem), 1fr));
  gap: 0.9rem;
}

ul { margin: 0; padding: 0; list-style: none; white-space: normal; overflow-wrap: anywhere }
li { display: flex; gap: 0.5rem; margin: 0 }
b { flex: none; min-width: 3.6rem; font-variant-numeric: tabular-nums; text-align: right }
