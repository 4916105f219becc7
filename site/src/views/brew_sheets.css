h3 { font-size: 1.25rem }
h4 { margin: 0; font: 700 1.1rem var(--font-heading) }

.sheets {
  display: grid;
  grid-template-columns: repeat(auto-fill, minmax(min(100%, 22rem), 1fr));
  gap: 0.9rem;
}

ul { margin: 0; padding: 0; list-style: none; white-space: normal; overflow-wrap: anywhere }
li { display: flex; gap: 0.5rem; margin: 0 }
b { flex: none; min-width: 3.6rem; font-variant-numeric: tabular-nums; text-align: right }

@media screen {
  .batches { display: none }
}

/* The heading isn't tied to the first sheet, which would be split if the two didn't fit a page. */
@media print {
  .sheets { display: block }
  .brew-sheet { margin-top: 0.9rem }
  .brew-sheet :global(tr) { break-inside: avoid }
  h4 { break-after: avoid }

  /* data_table ends in an empty spacer, which could otherwise start a page of its own. */
  .brew-sheet :global(tbody > div) { display: none }
}
