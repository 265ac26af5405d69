.segmented { width: fit-content }
.outline { max-height: 70vh; padding: 0.5rem; border: 1px solid var(--border); border-radius: var(--radius); background: var(--card) }
