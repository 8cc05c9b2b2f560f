.passage-end { --gap: 0.625rem; padding-inline-start: 0.75rem; border-inline-start: 4px solid var(--sign-yellow) }
