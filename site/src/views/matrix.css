.matrix {
  --labels: 9.5rem;
  overflow-x: auto;
  /* A browser only scrolls to a focused figure that's wholly out of sight, so this covers the
     sticky headings and one column more. */
  scroll-padding-left: calc(var(--labels) + 7.75rem);
  width: fit-content;
  max-width: 100%;
  border: 1px solid var(--border);
  border-radius: var(--radius);
  background: var(--card);
}

table {
  table-layout: fixed;
  width: 100%;
  min-width: calc(var(--labels) + var(--count) * 7.75rem);
  max-width: calc(var(--labels) + var(--count) * 12rem);
  border-collapse: separate;
  border-spacing: 0;
  font-variant-numeric: tabular-nums;
}

th, td {
  height: auto;
  padding: 0.2rem 0.25rem;
  border: 0;
  border-top: 1px solid var(--rule);
  text-align: center;
  vertical-align: middle;
  white-space: normal;
}

tr > :first-child {
  position: sticky;
  left: 0;
  z-index: 1;
  width: var(--labels);
  padding-left: 0.85rem;
  background: var(--card);
  color: var(--foreground);
  font-weight: 400;
  text-align: left;
}

.tinted { border-left: 1px solid var(--rule) }
.house { background: color-mix(in oklab, var(--muted) 60%, var(--card)) }
.winner { background: color-mix(in oklab, var(--tint) 11%, var(--card)) }

thead th {
  position: relative;
  padding-block: 0.5rem 6rem;
  border-top: 4px solid var(--tint);
  color: var(--foreground);
  vertical-align: top;
}

thead th :global(.radar) { position: absolute; inset: auto 0 0.3rem }

thead tr > .corner {
  border: 0;
  padding-bottom: 1.4rem;
  color: var(--muted-foreground);
  font-size: 0.75rem;
  vertical-align: bottom;
}

.rank {
  display: block;
  color: var(--muted-foreground);
  font-size: 0.68rem;
  font-weight: 600;
  letter-spacing: 0.06em;
  text-transform: uppercase;
}

.winner .rank { color: var(--foreground) }

.pencil {
  position: absolute;
  top: 0.1rem;
  right: 0.1rem;
  color: var(--muted-foreground);
  scale: 0.85;
}

.name { display: block; font: 700 0.98rem / 1.2 var(--font-heading); overflow-wrap: anywhere }

.divider > :is(th, td):nth-child(n) {
  background: var(--muted);
  color: var(--muted-foreground);
  font-size: 0.68rem;
  font-weight: 600;
  letter-spacing: 0.05em;
  text-transform: uppercase;
  white-space: nowrap;
}

.weighed tr > :is(th, td) { font-weight: 600 }
.doses td, .facts td { font-size: 0.82rem }

@media (max-width: 40rem) {
  .matrix { --labels: 5.75rem }
  tr > :first-child { padding-left: 0.5rem; font-size: 0.75rem }
}
