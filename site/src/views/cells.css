small { color: var(--muted-foreground); font-weight: 400 }
.score { font: 700 1.45rem / 1.25 var(--font-heading) }
.obstacle { color: var(--caution); font-size: 0.75rem }
.points { height: 4px; margin: 0.1rem 0.6rem 0.15rem; border-radius: 2px; background: var(--rule) }
.points div { height: 100%; border-radius: inherit; background: var(--tint) }
