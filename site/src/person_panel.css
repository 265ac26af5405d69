/* This keeps the panel in view beside a tall chart. */
@media screen and (min-width: 60rem) {
  aside { position: sticky; top: 4.5rem; max-height: calc(100dvh - 5.5rem); overflow-y: auto }
}

.corrections { --gap: 0.25rem; padding-top: 0.75rem; border-top: 1px solid var(--border) }
