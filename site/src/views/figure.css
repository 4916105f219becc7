.figure {
  display: inline-block;
  min-height: 0;
  padding: 0.1rem 0.25rem;
  border-radius: 4px;
  text-align: center;
  white-space: normal;
  text-decoration: underline dotted color-mix(in oklab, currentColor 35%, transparent);
  text-decoration-thickness: 1px;
  text-underline-offset: 3px;
  cursor: pointer;
}

.figure:hover { background: color-mix(in oklab, var(--tint, var(--primary)) 22%, transparent) }

.working { width: min(32rem, 100vw) }
header { display: flex; align-items: start; justify-content: space-between }
.answer { margin: 0; font: 700 2.2rem / 1.1 var(--font-heading) }
ol { margin: 0; padding: 0; list-style: none }
li { margin: 0; padding-block: 0.45rem; border-top: 1px solid var(--rule) }
small { color: var(--muted-foreground) }

.step {
  display: flex;
  align-items: end;
  justify-content: space-between;
  gap: 1rem;
  margin: 0;
  font-variant-numeric: tabular-nums;
}

.step b { white-space: nowrap }
