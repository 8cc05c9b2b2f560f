.heading-for { color: var(--muted-foreground); font-size: 1.0625rem }
.heading-for strong { color: var(--foreground) }

.changed { display: grid; gap: 0.375rem }
.changed a { color: inherit; font-weight: 600; text-decoration: underline }

.waiting { display: grid; place-items: center; min-height: 22rem; color: var(--muted-foreground); text-align: center }

.outcome { display: grid; justify-items: center; gap: 0.75rem; padding: 2rem 1.25rem }
.outcome h1, .reason { text-align: center }

.tick, .barrier { display: grid; place-items: center; width: 4rem; height: 4rem; border-radius: 50%; font-size: 2rem }
.tick { background: #15803d; color: white }
.barrier { background: var(--sign); color: var(--sign-yellow) }
