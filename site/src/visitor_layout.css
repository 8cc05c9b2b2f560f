.visitor { display: flex; flex-direction: column; min-height: 100dvh }

header {
  display: flex; align-items: center; gap: 0.625rem;
  padding-inline: max(1rem, 50% - 16rem);
  background: var(--sign); border-bottom: 4px solid var(--sign-yellow);
}

header a {
  display: flex; flex: 1; align-items: center; gap: 0.625rem; min-width: 0; padding-block: 0.625rem;
  color: white; font-weight: 650; text-decoration: none; overflow-wrap: anywhere;
}

.no-signal { display: flex; flex: none; align-items: center; gap: 0.375rem; color: var(--sign-yellow); font-size: 0.875rem }

.logo {
  display: grid; place-items: center; flex: none; width: 1.875rem; height: 1.875rem;
  border-radius: 0.4rem; background: var(--sign-yellow); color: var(--sign);
}

main {
  flex: 1; width: 100%; max-width: 34rem; margin-inline: auto; padding: 1.25rem 1rem;
  overflow-wrap: anywhere;
}

main > div { display: flex; flex-direction: column; gap: 1rem }

main :global(.notices > *) { display: flex; align-items: center; justify-content: space-between; gap: 0.75rem; margin-top: 1rem; color: var(--muted-foreground) }
main :global(.notices button) { flex: none }
main :global(:is(h1, p, .stack)) { margin-block: 0 }
main :global(hgroup p) { margin-top: 0.25rem }

footer { padding: 1rem; font-size: 0.875rem; text-align: center }
footer a { color: var(--muted-foreground) }
