.estates, .invitations {
  display: grid;
  grid-template-columns: repeat(auto-fill, minmax(min(19rem, 100%), 1fr));
  gap: 1rem;
  padding: 0;
  list-style: none;
}

.card { display: grid; gap: 0.25rem; height: 100%; color: inherit; text-decoration: none }
.card:hover { border-color: var(--primary) }
.card p { margin: 0 }
.card h2 { font-size: 1.35rem }

.progress { height: 0.5rem; margin-block: 0.9rem 0.5rem; border-radius: 1rem; overflow: hidden; background: var(--held-stripes) }
.progress > div { height: 100%; background: var(--primary) }
