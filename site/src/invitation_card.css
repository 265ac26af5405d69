dl { display: grid; grid-template-columns: max-content minmax(0, 1fr); gap: 0.25rem 1rem; margin: 0 }
dt { color: var(--muted-foreground) }
dd { margin: 0 }
.answers { margin-top: auto }
