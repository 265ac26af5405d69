.steps { display: grid; grid-template-columns: fit-content(40%) 1fr; column-gap: 0.9rem; padding: 0; list-style: none }
li { display: grid; grid-column: span 2; grid-template-columns: subgrid; grid-template-rows: auto 1fr; margin: 0 }
li > p { grid-area: 1 / 2 / span 2; padding-block: 0.2rem 0.9rem }
li:last-child > p { padding-bottom: 0 }

.fraction { min-width: 3.2rem; padding: 0.15rem 0.5rem; border-radius: 1rem; background: var(--muted); text-align: center }

/* A line leads from each fraction down to the next. */
li:not(:last-child)::after { content: ""; grid-area: 2 / 1; justify-self: center; border-left: 2px solid var(--border) }
