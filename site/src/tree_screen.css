.segmented { width: fit-content }
.segmented :global([role=tab]) { padding-inline: 0.75rem; border: 0; box-shadow: none }
.segmented :global([aria-selected=true]) { background: var(--card) }
.outline { max-height: 70vh; padding: 0.5rem; border: 1px solid var(--border); border-radius: var(--radius); background: var(--card) }
