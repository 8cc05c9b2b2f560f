.workspace { display: grid; grid-template-columns: minmax(0, 1fr); align-items: start; gap: 1.25rem }

@media (min-width: 60rem) {
  .workspace { grid-template-columns: minmax(0, 1fr) 23rem }
  .drawing { position: sticky; top: 4.5rem }
}

.panel-heading { display: flex; align-items: center; justify-content: space-between; gap: 0.5rem }
.panel-heading h2 { margin: 0; overflow-wrap: anywhere }
aside :global(.list) { margin-block: -0.75rem -0.5rem }
aside :global(.list:empty) { display: none }
