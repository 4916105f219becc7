/* It hangs from the top, so that the picker stays put while the dialog grows. */
.blend { width: min(32rem, 100vw - 1.5rem); max-width: none; margin-top: 6vh; max-height: 90vh }

.share {
  display: grid;
  grid-template-columns: 8rem minmax(0, 1fr) 2.6rem;
  align-items: center;
  gap: 0.5rem;
  overflow-wrap: anywhere;
}

.share b { text-align: right }
.preview { --radar-size: 9rem; display: flex; flex-wrap: wrap; align-items: center; gap: 1rem }

dl {
  flex: 1 1 12rem;
  display: grid;
  grid-template-columns: auto auto;
  align-items: baseline;
  gap: 0.35rem 0.75rem;
  margin: 0;
}

dt { margin: 0; color: var(--muted-foreground); font-weight: 400 }
dd { margin: 0; font-weight: 600; font-variant-numeric: tabular-nums; text-align: right }
