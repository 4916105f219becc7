.topics {
  display: grid;
  grid-template-columns: repeat(auto-fit, minmax(min(100%, 23rem), 1fr));
  gap: 0.9rem;
}

p { margin: 0.5rem 0 0 }

.formula {
  padding: 0.4rem 0.6rem;
  border-radius: 4px;
  background: color-mix(in oklab, var(--primary) 12%, var(--card));
  font-weight: 600;
}
