.counts { display: grid; grid-template-columns: repeat(3, 1fr); margin: 0 }
.counts dt { color: var(--muted-foreground) }
.counts dd { margin: 0; font-size: 1.75rem; font-weight: 700 }
