.paste { width: min(74rem, 100vw - 1.5rem); max-width: none }
.paste :global(.lots) { max-height: 35vh }
form { max-width: none; grid-template-columns: minmax(0, 1fr) }

textarea {
  width: 100%;
  min-height: 7rem;
  max-height: 12rem;
  font-family: ui-monospace, monospace;
  white-space: pre;
}

.problems { max-height: 8rem; margin: 0; overflow: auto; color: var(--caution) }
.badge { margin-inline: 0.25rem 0 }
