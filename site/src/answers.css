form { display: flex; flex-flow: row wrap; gap: 0.75rem; max-width: none }

.children { margin: 0; border-block: 1px solid var(--border) }

.new-child { align-items: start }
.new-child > :global(:first-child) { flex: 1 1 13rem }
.new-child > :global(.choices), .new-child > button { align-self: end }

.confirmation { align-items: center; justify-content: space-between; padding-top: 1.25rem; border-top: 1px solid var(--border) }

@media (max-width: 40rem) {
  .children li > div { flex-basis: 0 }
  .children :global(.verb) { display: none }
}
