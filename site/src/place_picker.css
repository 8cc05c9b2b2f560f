.place-picker { display: grid; grid-template-columns: minmax(0, 1fr); gap: 0.625rem }
.place-picker :global(input) { min-height: 3rem; font-size: 1rem }
.place-picker :global([role=listbox]) { max-height: none; padding: 0 }

.place-picker :global([role=option]) {
  display: flex; align-items: center; justify-content: space-between; gap: 0.75rem;
  padding: 0.5rem; cursor: pointer;
}

.kinds { display: flex; gap: 0.25rem; margin: -0.25rem; padding: 0.25rem; overflow-x: auto }
.kinds button { flex: 1 0 auto; min-height: 2.25rem; padding-inline: 0.5rem; border-radius: 2rem }
.kinds button[aria-pressed=true] { background: var(--foreground); color: var(--background) }

.distance { flex: none; color: var(--muted-foreground); font-variant-numeric: tabular-nums }

.place { display: flex; align-items: center; gap: 0.75rem; min-width: 0; overflow-wrap: anywhere }
.place strong { display: block; font-size: 1rem; font-weight: 600 }
.place small { display: block; color: var(--muted-foreground) }

.kind-icon {
  display: grid; place-items: center; flex: none; width: 2.5rem; height: 2.5rem;
  border-radius: 0.5rem; color: white; font-size: 1.125rem;
}

.kind-food { background: #c2410c }
.kind-shop { background: #7e3ab8 }
.kind-service { background: #0f766e }
.kind-toilets { background: #1d5fc4 }
.kind-station { background: #475569 }
.kind-exit { background: var(--sign-yellow); color: var(--sign) }
