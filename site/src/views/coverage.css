p { margin: 0.3rem 0 0; overflow-wrap: anywhere }
.caution { color: var(--caution); font-weight: 600 }
