.radar {
  display: block;
  height: var(--radar-size, 5.5rem);
  max-width: 100%;
  margin-inline: auto;
  overflow: visible;
}

.web { fill: none; stroke: var(--border) }

.shape {
  fill: var(--tint);
  fill-opacity: 0.4;
  stroke: var(--tint);
  stroke-width: 1.5;
  stroke-linejoin: round;
}

.target { fill: none; stroke: var(--foreground); stroke-dasharray: 2.5 2; opacity: 0.7 }

text {
  fill: var(--muted-foreground);
  font-size: 10px;
  font-weight: 400;
  dominant-baseline: central;
}

.question { font-size: 34px; text-anchor: middle }
