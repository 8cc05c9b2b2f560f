.front { display: grid; grid-template-columns: repeat(auto-fit, minmax(min(18rem, 100%), 1fr)); gap: 1.5rem; max-width: 56rem }
.front h2 { overflow-wrap: anywhere }

.preview { display: grid; align-content: start; gap: 0.5rem; padding: 1rem; border-radius: var(--radius); background: var(--muted) }
.preview h3 { margin: 0; color: var(--muted-foreground); font-size: 0.875rem }
.preview .card { margin: 0 0 0.75rem; padding: 0.75rem }
