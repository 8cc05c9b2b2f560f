.shut-in { display: grid; grid-template-columns: auto 1fr; align-items: start; gap: 0.75rem; border: 2px solid; font-size: 1.0625rem }
.shut-in :global(svg) { width: 1.5rem; height: 1.5rem }
.shut-in :global(:is(small, strong)) { display: block }
